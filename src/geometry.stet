// Points, boxes and lines in a picture, measured in pixels with y pointing down.
import vectors { Vec2 }

pub type Point = Vec2<F64>

pub fn point(x: F64, y: F64) -> Point { Point { x, y } }

// `half` is half of the width and the height.
pub data Rect { center: Point, half: Point }

pub fn Rect.around(points: [Point]) -> Rect {
  require not points.is_empty()

  var low = points[0], high = points[0]
  for each in points {
    low = low.min(each)
    high = high.max(each)
  }

  Rect { center: low.mix(high, 0.5), half: (high - low).scale(0.5) }
}

pub fn Rect.around_all(rects: [Rect]) -> Rect {
  Rect.around(rects.map(rect => rect.low()) + rects.map(rect => rect.high()))
}

pub fn Rect.low(self) -> Point { @center - @half }
pub fn Rect.high(self) -> Point { @center + @half }
pub fn Rect.size(self) -> Point { @half.scale(2.0) }

pub fn Rect.grown(self, margin: F64) -> Rect {
  Rect { center: @center, half: @half + point(margin, margin) }
}

pub fn Rect.holds(self, at: Point) -> Bool { @overlaps(Rect { center: at, half: Point.zero() }) }

// The distance to the rectangle once its corners are rounded. It's negative inside.
pub fn Rect.rounded_distance(self, at: Point, radius: F64) -> F64 {
  beyond = (at - @center).abs() - @half + point(radius, radius)
  beyond.max(Point.zero()).length() - radius
}

// How far the two would have to move along each axis to come apart.
pub fn Rect.overlap(self, other: Rect) -> Point {
  @half + other.half - (@center - other.center).abs()
}

pub fn Rect.overlaps(self, other: Rect) -> Bool {
  overlap = @overlap(other)
  overlap.x > 0.0 and overlap.y > 0.0
}

pub data Segment { from: Point, to: Point }

pub fn Segment.length(self) -> F64 { (@to - @from).length() }

pub fn Segment.distance(self, at: Point) -> F64 {
  along = @to - @from
  if along == Point.zero() { return (at - @from).length() }
  share = ((at - @from).dot(along) / along.length_squared()).clamp(0.0, 1.0)
  (at - @from.mix(@to, share)).length()
}

// Segments that only touch don't cross.
pub fn Segment.crosses(self, other: Segment) -> Bool {
  @side(other.from) * @side(other.to) < 0.0 and other.side(@from) * other.side(@to) < 0.0
}

// The sign says which side of the line the point is on.
pub fn Segment.side(self, at: Point) -> F64 { (@to - @from).cross(at - @from) }

pub fn Segment.hits(self, rect: Rect) -> Bool {
  along = @to - @from
  reach = rect.half.x * along.y.abs() + rect.half.y * along.x.abs()
  @side(rect.center).abs() <= reach
    and rect.overlaps(Rect { center: @from.mix(@to, 0.5), half: along.abs().scale(0.5) })
}
