import ./samples

test "every box and link is inside the frame, and no mark is hidden by a box" (seed: u64) {
  atlas = samples.atlas_for(samples.random_list(seed))
  for box in atlas.boxes {
    expect atlas.frame.holds(box.low()) and atlas.frame.holds(box.high())
  }

  expect Set.of(atlas.roads.keys()) == atlas.network.links
  for _, road in atlas.roads {
    expect road.route.points.all(at => atlas.frame.holds(at))
    expect not atlas.boxes.any(box => box.holds(road.mark))
  }
}

test "a mark moves away from a crossing" {
  route = Route { points: [point(0.0, 0.0), point(200.0, 0.0)] }
  crossing = Segment { from: point(100.0, -50.0), to: point(100.0, 50.0) }
  expect mark_place(route, [], []) == point(100.0, 0.0)
  expect mark_place(route, [], [crossing]) == point(80.0, 0.0)
}

test "a mark at a bend is on the curve, and not at the corner that the curve cuts off" {
  route = Route { points: [point(0.0, 0.0), point(100.0, 0.0), point(100.0, 100.0)] }
  expect (mark_place(route, [], []) - point(97.0, 3.0)).length() < 2.0
}

test "a long name widens the page" {
  name = "Ab".repeat(50)
  atlas = samples.atlas_for("language,word,meanings\n{name},a,b")
  expect atlas.width() > lettering.width(name, title_size)
}
