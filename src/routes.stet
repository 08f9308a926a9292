// Leads each link around the boxes in its way, so that it can't seem to end at one of them.
import ./geometry { Point, Rect, Segment, point }
import ./layout { clearance }
import ./stress { Edge }

// A detour follows a fence that's this far outside a box's clearance.
const fence_gap = 1.0

// The corners of a line, from the center of one box to the center of another.
pub data Route { points: List<Point> }

pub fn Route.segments(self) -> List<Segment> {
  List.filled_by(@points.size - 1, at => Segment { from: @points[at], to: @points[at + 1] })
}

// Returns evenly spaced points along the route.
pub fn Route.steps(self, spacing: F64) -> List<Point> {
  var steps = List<Point>(), ahead = 0.0
  for segment in @segments() {
    length = segment.length()
    while ahead < length {
      steps.push(segment.from.mix(segment.to, ahead / length))
      ahead += spacing
    }

    ahead -= length
  }

  steps
}

// The boxes have to be as far apart as `layout.arrange` leaves them.
pub fn find(boxes: [Rect], edge: Edge) -> Route {
  straight = Segment { from: boxes[edge.0].center, to: boxes[edge.1].center }
  Route { points: avoiding(straight, boxes, except: [edge.0, edge.1]) }
}

// A link's own bends keep clear of every box, and go no further out than one around a box would.
pub fn can_bend_at(boxes: [Rect], at: Point) -> Bool {
  not boxes.any(box => box.grown(clearance + fence_gap).holds(at))
    and Rect.around_all(boxes).grown(clearance + fence_gap).holds(at)
}

pub fn by_way_of(boxes: [Rect], edge: Edge, bend: Point) -> Route {
  require can_bend_at(boxes, bend)

  out = avoiding(Segment { from: boxes[edge.0].center, to: bend }, boxes, except: [edge.0])
  back = avoiding(Segment { from: bend, to: boxes[edge.1].center }, boxes, except: [edge.1])
  Route { points: out + back[1..] }
}

fn avoiding(straight: Segment, boxes: [Rect], except: [Size]) -> List<Point> {
  var obstacles = List<Rect>()
  for at, box in boxes {
    if not except.has(at) { obstacles.push(box.grown(clearance)) }
  }

  // These fences don't touch each other, so following one never leads into another.
  fences =
    obstacles.map(obstacle => obstacle.grown(fence_gap)).filter(fence => straight.hits(fence))
  detours =
    fences.sorted_by(fence => passage(straight, fence).0).flat_map(fence => detour(straight, fence))
  pulled_tight([straight.from] + detours + [straight.to], obstacles)
}

// Returns how far along the line, from 0 to 1, it enters and leaves a rectangle that it hits.
fn passage(line: Segment, fence: Rect) -> (F64, F64) {
  var enters = 0.0, leaves = 1.0
  for axis in 0..2 {
    speed = (line.to - line.from).component(axis)
    if speed == 0.0 { continue }
    at_low = (fence.low() - line.from).component(axis) / speed
    at_high = (fence.high() - line.from).component(axis) / speed
    enters = max(enters, min(at_low, at_high))
    leaves = min(leaves, max(at_low, at_high))
  }

  (enters, leaves)
}

// Follows the fence from where the line enters it to where it leaves, by the shorter way.
fn detour(line: Segment, fence: Rect) -> List<Point> {
  (enters, leaves) = passage(line, fence)
  side = if line.side(fence.center) > 0.0 { -1.0 } else { 1.0 }
  signs: List<Point> = [point(-1.0, -1.0), point(1.0, -1.0), point(1.0, 1.0), point(-1.0, 1.0)]
  corners = signs
    .map(sign => fence.center + fence.half.times(sign))
    .filter(corner => line.side(corner) * side > 0.0)

  // Seen from the middle of the passage, the corners come in order from behind to ahead.
  middle = line.from.mix(line.to, (enters + leaves) / 2.0)
  ordered =
    corners.sorted_by(corner => (corner - middle).normalize_or_zero().dot(line.to - line.from))
  [line.from.mix(line.to, enters)] + ordered + [line.from.mix(line.to, leaves)]
}

// Drops each bend whose neighbors can see each other.
fn pulled_tight(points: [Point], obstacles: [Rect]) -> List<Point> {
  var kept = List<Point>()
  for next in points {
    while kept.size >= 2 and is_clear(Segment { from: kept[kept.size - 2], to: next }, obstacles) {
      _ = kept.pop()
    }

    kept.push(next)
  }

  kept
}

fn is_clear(line: Segment, obstacles: [Rect]) -> Bool { not obstacles.any(each => line.hits(each)) }
