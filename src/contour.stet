// Traces the edge of a shape that's given by a field, which is negative inside the shape.
import ./geometry { Point, Segment, point }

// The field is sampled on a grid of this many pixels, so a shape has to be wider everywhere.
const grid = 3.0

// A traced edge may stray this far, so that it takes fewer points.
const tolerance = 0.12

// Each point is compared with all that were skipped before it, so a long straight edge keeps some.
const max_skipped = 200

// A closed line. Its last point joins its first.
pub data Ring { points: List<Point> }

pub fn Ring.sides(self) -> List<Segment> {
  List.filled_by(@points.size, at => Segment {
    from: @points[at],
    to: @points[(at + 1) % @points.size],
  })
}

pub fn Ring.encloses(self, at: Point) -> Bool {
  var is_inside = false, from = @points[@points.size - 1]
  for to in @points {
    is_level = (from.y > at.y) != (to.y > at.y)
    if is_level and at.x < from.mix(to, (at.y - from.y) / (to.y - from.y)).x {
      is_inside = not is_inside
    }

    from = to
  }

  is_inside
}

data Sample { at: Point, value: F64 }

// Goes right from `start`, which has to be outside the shape and have some of it ahead, and follows
// the first edge that it meets all the way around.
pub fn trace(start: Point, field: fn(Point) -> F64) -> Ring {
  // Grid points are whole numbers, so they can be compared exactly.
  var outer = sample(start.map(it => (it / grid).round() * grid), field)
  var inner = sample(outer.at + point(grid, 0.0), field)
  while inner.value >= 0.0 {
    outer = inner
    inner = sample(outer.at + point(grid, 0.0), field)
  }

  // A pair of neighbors walks along, with one on each side of the edge.
  first = (inner.at, outer.at)
  var points = List<Point>()
  loop {
    points.push(inner.at.mix(outer.at, inner.value / (inner.value - outer.value)))
    forward = (outer.at - inner.at).perpendicular()
    past_outer = sample(outer.at + forward, field)
    past_inner = sample(inner.at + forward, field)
    if past_outer.value < 0.0 {
      inner = past_outer
    } else if past_inner.value < 0.0 {
      inner = past_inner
      outer = past_outer
    } else {
      outer = past_inner
    }

    if (inner.at, outer.at) == first { return Ring { points: thinned(points) } }
  }
}

fn sample(at: Point, field: fn(Point) -> F64) -> Sample { Sample { at, value: field(at) } }

// Leaves out the points that are nearly in line with the ones that are kept.
fn thinned(points: [Point]) -> List<Point> {
  var kept: List<Point> = [points[0]], anchor = 0
  for at in 2..points.size {
    shortcut = Segment { from: points[anchor], to: points[at] }
    skipped = points[anchor + 1..at]
    if skipped.size > max_skipped or skipped.any(each => shortcut.distance(each) > tolerance) {
      anchor = at - 1
      kept.push(points[anchor])
    }
  }

  kept + [points[points.size - 1]]
}
