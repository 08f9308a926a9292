fn same_sizes(count: Size) -> List<Point> { List.filled(count, point(60.0, 26.0)) }

fn expect_apart(boxes: [Rect]) {
  for at, box in boxes {
    expect box.center.is_finite()
    for other in boxes[..at] {
      space = (box.center - other.center).abs() - box.half - other.half
      expect max(space.x, space.y) > 2.0 * clearance
    }
  }
}

test "boxes keep their sizes and stay apart, whatever the links" (seed: u64) {
  var rng = random.new(seed), edges = List<Edge>()
  sizes = List.filled_by(rng.between(1, 9), _ => {
    point(F64(rng.between(26, 400)), F64(rng.between(26, 90)))
  })

  density = rng.float()
  for a in 0..sizes.size {
    for b in 0..a {
      if rng.chance(density) { edges.push((b, a)) }
    }
  }

  boxes = arrange(sizes, edges)
  expect boxes.map(box => box.size()) == sizes
  expect_apart(boxes)
}

test "a hub with many spokes gets room for them all" {
  expect_apart(arrange(same_sizes(81), List.filled_by(80, i => (Size(0), Size(i + 1)))))
}

test "boxes in the very same place come apart" {
  var boxes = List.filled(12, Rect { center: Point.zero(), half: point(30.0, 13.0) })
  spread(edit boxes)
  expect_apart(boxes)
}

test "a grid is drawn without crossings" {
  var edges = List<Edge>()
  for node in 0..16 {
    if node % 4 < 3 { edges.push((node, node + 1)) }
    if node < 12 { edges.push((node, node + 4)) }
  }

  expect tangle(arrange(same_sizes(16), edges), edges) == 0
}

test "meanings with no links are set in a block, not in one long row" {
  extent = Rect.around_all(arrange(same_sizes(100), [])).size()
  expect extent.y < extent.x < 3.0 * extent.y
}

test "four meanings that are all linked need no bent link" {
  edges: List<Edge> = [(0, 1), (0, 2), (0, 3), (1, 2), (1, 3), (2, 3)]
  boxes = arrange(same_sizes(4), edges)
  for node in 0..4 { expect not edges.any(edge => is_in_way(boxes, node, edge)) }
}

test "a box is moved out of a link's way" {
  var rng = random.new(0)
  var boxes = [0.0, 200.0, 400.0].map(x => Rect { center: point(x, 0.0), half: point(30.0, 13.0) })
  edges: List<Edge> = [(0, 1), (0, 2)]
  expect tangle(boxes, edges) == obstacle_cost
  untangle(edit boxes, edges, point(150.0, 120.0), 80, edit rng)
  expect tangle(boxes, edges) == 0
  expect_apart(boxes)
}

test "a crossing is undone if a short move will do it" {
  var rng = random.new(0)
  var boxes = [point(-300.0, 0.0), point(300.0, 0.0), point(0.0, 200.0), point(0.0, -50.0)].map(
    center => Rect { center, half: point(30.0, 13.0) }
  )
  edges: List<Edge> = [(0, 1), (2, 3)]
  expect tangle(boxes, edges) > 0
  untangle(edit boxes, edges, point(150.0, 120.0), max_nudges, edit rng)
  expect tangle(boxes, edges) == 0
}
