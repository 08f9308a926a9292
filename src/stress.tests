fn placed(node_count: Size, edges: [Edge], seed: u64) -> List<Point> {
  var rng = random.new(seed)
  place(node_count, springs(node_count, edges), edit rng)
}

test "springs count the links on the shortest path" {
  expect springs(3, [(0, 1), (1, 2)]).map(spring => spring.hops) == [1.0, 2.0, 1.0]
}

test "a single node is placed" { expect placed(1, [], 0).size == 1 }

fn expect_equal_sides(seed: u64) {
  points = placed(3, [(0, 1), (1, 2), (0, 2)], seed)
  for i in 0..3 {
    expect ((points[i] - points[(i + 1) % 3]).length() - 1.0).abs() < 0.01
  }
}

test "a triangle gets equal sides" (seed: u64) { expect_equal_sides(seed) }

test "a triangle that's slow to unfold gets equal sides too" {
  expect_equal_sides(9565710508260359363)
}

test "a chain is stretched out from side to side" {
  extent = geometry.Rect.around(placed(4, [(0, 1), (1, 2), (2, 3)], each(u64(0), 1, 2))).size()
  expect 2.8 < extent.x < 3.1 and extent.y < 0.5
}
