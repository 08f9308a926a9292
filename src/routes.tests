import random

fn boxes_at(centers: [Point]) -> List<Rect> {
  centers.map(center => Rect { center, half: point(30.0, 13.0) })
}

test "a link with nothing in its way is straight" {
  boxes = boxes_at([point(0.0, 0.0), point(400.0, 0.0), point(200.0, 100.0)])
  expect find(boxes, (0, 1)).points == [point(0.0, 0.0), point(400.0, 0.0)]
}

test "a link passes a box on the nearer side" {
  boxes = boxes_at([point(0.0, 0.0), point(400.0, 0.0), point(200.0, 10.0)])
  expect find(boxes, (0, 1)).points
    == [point(0.0, 0.0), point(139.0, -34.0), point(261.0, -34.0), point(400.0, 0.0)]
}

// Walks along the route in small steps, and measures the space to every other box.
fn expect_clear(boxes: [Rect], edge: Edge, route: Route) {
  expect route.points.first() == boxes[edge.0].center
    and route.points.last() == boxes[edge.1].center
  for segment in route.segments() {
    for at, box in boxes {
      if at == edge.0 or at == edge.1 { continue }
      for step in 0..=20 {
        space = (segment.from.mix(segment.to, F64(step) / 20.0) - box.center).abs() - box.half
        expect max(space.x, space.y) >= clearance
      }
    }
  }
}

test "links keep clear of the boxes in a tight grid, where they meet corners exactly" {
  boxes = boxes_at(List.filled_by(16, i => point(F64(i % 4) * 124.0, F64(i / 4) * 90.0)))
  for a in 0..16 {
    for b in 0..a { expect_clear(boxes, (a, b), find(boxes, (a, b))) }
  }
}

test "links keep clear of the boxes in any layout" (seed: u64) {
  var rng = random.new(seed)
  sizes = List.filled_by(7, _ => point(F64(rng.between(26, 300)), F64(rng.between(26, 90))))
  boxes = layout.arrange(sizes, List.filled_by(6, i => (Size(rng.below(i + 1)), Size(i + 1))))
  for a in 0..7 {
    for b in 0..a { expect_clear(boxes, (a, b), find(boxes, (a, b))) }
  }
}

test "a link that's led by way of a bend keeps clear of the boxes too" (seed: u64) {
  var rng = random.new(seed)
  boxes = boxes_at(List.filled_by(16, i => point(F64(i % 4) * 140.0, F64(i / 4) * 106.0)))
  for _ in 0..20 {
    // Whole numbers often put the bend right on a fence.
    bend = point(F64(rng.between(-70, 490)), F64(rng.between(-50, 370)))
    if not can_bend_at(boxes, bend) { continue }
    edge: Edge = (Size(rng.below(8)), Size(8 + rng.below(8)))
    route = by_way_of(boxes, edge, bend)
    expect route.points.has(bend)
    expect_clear(boxes, edge, route)
  }
}
