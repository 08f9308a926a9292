import ./routes { Route }
import ./samples
import ./svg

test "every box and link is inside the frame, and no mark is hidden by a box" (seed: u64) {
  atlas = samples.atlas_for(samples.random_list(seed))
  for box in atlas.boxes {
    expect atlas.frame.holds(box.low()) and atlas.frame.holds(box.high())
  }

  expect Set.of(atlas.roads.keys()) == atlas.network.links
  for _, road in atlas.roads {
    expect road.route.points.all(at => atlas.frame.holds(at))
    expect not atlas.boxes.any(box => box.holds(road.mark.center))
  }
}

test "a long name widens the page" {
  name = "Ab".repeat(50)
  atlas = samples.atlas_for("language,word,meanings\n{name},a,b")
  expect atlas.width() > lettering.width(name, title_size)
}

test "a link that others would cover from end to end still has a place of its own for its mark" {
  atlas = samples.atlas_for(samples.all_linked(12))
  for link, road in atlas.roads {
    for other, crossing in atlas.roads {
      if other == link { continue }
      line = Route { points: svg.along_bent_line(crossing.route.points) }
      expect line.segments().all(segment => segment.distance(road.mark.center) > 2.5)
    }
  }
}

test "a link that's set aside isn't drawn, and has no pull on the layout" {
  strong = "language,word,meanings\nA,x,a;b\nB,x,a;b\nA,y,b;c\nB,y,b;c\nA,z,d\n"
  weak = each("a;c", "a;d", "c;d")
  atlas = samples.atlas_for("{strong}A,w,{weak}", min_need: 2)
  expect atlas.roads.keys() == [Link.between(0, 1), Link.between(1, 2)]
  expect atlas.boxes == samples.atlas_for("{strong}A,w,d", min_need: 2).boxes
}
