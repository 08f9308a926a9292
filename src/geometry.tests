const square = Rect { center: point(0.0, 0.0), half: point(1.0, 1.0) }

fn line(x1: F64, y1: F64, x2: F64, y2: F64) -> Segment {
  Segment { from: point(x1, y1), to: point(x2, y2) }
}

test "a rectangle is fitted around points" {
  expect Rect.around([point(1.0, -1.0), point(-1.0, 0.0), point(0.0, 1.0)]) == square
}

test "rectangles that only touch don't overlap" {
  expect square.overlaps(Rect { ..square, center: point(1.5, -1.5) })
  expect not square.overlaps(Rect { ..square, center: point(2.0, 0.0) })
}

test "segments that share an end don't cross" {
  expect line(0.0, 0.0, 2.0, 2.0).crosses(line(0.0, 2.0, 2.0, 0.0))
  expect not line(0.0, 0.0, 2.0, 2.0).crosses(line(2.0, 2.0, 4.0, 0.0))
}

test "a segment hits a rectangle only if part of it is inside" {
  expect line(-3.0, 0.5, 3.0, 0.5).hits(square)
  expect line(0.0, 1.9, 1.9, 0.0).hits(square)
  expect not line(0.0, 2.1, 2.1, 0.0).hits(square)
  expect not line(2.0, 0.0, 3.0, 0.0).hits(square)
}

test "the distance to a segment is to its nearest point" {
  expect line(0.0, 0.0, 4.0, 0.0).distance(point(1.0, 2.0)) == 2.0
  expect line(0.0, 0.0, 4.0, 0.0).distance(point(7.0, 4.0)) == 5.0
  expect line(4.0, 0.0, 4.0, 0.0).distance(point(7.0, 4.0)) == 5.0
}
