// A ring-shaped band around the origin, from 30 to 50 pixels out.
fn band(at: Point) -> F64 { (at.length() - 40.0).abs() - 10.0 }

test "from outside it finds the outer edge, and from a hole the hole's" {
  (start, radius) = each((point(-90.0, 7.0), 50.0), (point(1.0, -2.0), 30.0))
  ring = trace(start, band)
  for side in ring.sides() {
    expect (side.from.length() - radius).abs() < 0.1
    expect (side.distance(Point.zero()) - radius).abs() < 0.25
  }

  expect ring.encloses(Point.zero()) and ring.encloses(point(0.0, radius - 1.0))
  expect not ring.encloses(point(radius + 1.0, 0.0)) and not ring.encloses(point(-99.0, 0.0))
}

test "a straight edge takes few points, even if it lies right on the grid" {
  ring = trace(point(-400.0, 0.0), at => at.max_abs_component() - 300.0)
  expect ring.points.size < 12
  expect ring.encloses(point(295.0, -295.0))
}
