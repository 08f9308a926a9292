// Finds a place on each link for its diamond or its number.
import ./geometry { Point, Rect, Segment, point }
import ./routes { Route }
import ./stress { Edge }
import ./svg

part bypasses

// A mark that's this far from every other link plainly belongs to its own.
const ample_room = 14.0

// At this distance from other links, a diamond doesn't reach them.
const least_room = 6.0

const square_size = 48.0

// The radius of the circle around a link's number. A diamond fits in that of the number 1.
pub fn radius(support: Int) -> F64 { 6.0 + 3.0 * F64("{support}".size) }

// Takes a route and a support for each edge.
pub fn place(boxes: [Rect], edges: [Edge], found: [Route], supports: [Size]) -> List<Point> {
  require found.size == edges.size, supports.size == edges.size

  lines = found.map(route => as_drawn(route))
  grid = Grid.of(lines)
  var taken = List<Rect>()
  for own, line in lines {
    ends = [boxes[edges[own].0], boxes[edges[own].1]]
    center = clearest(
      choices(line, ends),
      at => grid.room(at, own),
      at => {
        area = area_at(at, supports[own])
        not ends.any(box => box.overlaps(area)) and not taken.any(mark => mark.overlaps(area))
      },
    )
    taken.push(area_at(center, supports[own]))
  }

  taken.map(area => area.center)
}

// Counts the marks that another link runs under. Takes a route, a place and a support for each
// link.
pub fn count_crowded(found: [Route], places: [Point], supports: [Size]) -> Int {
  require places.size == found.size, supports.size == found.size

  grid = Grid.of(found.map(route => as_drawn(route)))
  var count = 0
  for own, at in places {
    reach = if supports[own] == 1 { least_room } else { radius(supports[own]) }
    if grid.has_link_within(reach, at, own) { count += 1 }
  }

  count
}

fn as_drawn(route: Route) -> Route { Route { points: svg.along_bent_line(route.points) } }

fn area_at(center: Point, support: Int) -> Rect {
  Rect { center, half: point(radius(support), radius(support)) }
}

// Returns places all along the link's visible part. A few that are near its middle come first.
fn choices(line: Route, ends: [Rect]) -> List<Point> {
  visible = line.steps(2.0).filter(at => not ends.any(box => box.holds(at)))
  [5, 4, 6, 3, 7, 2, 8].map(tenths => visible[visible.size * tenths / 10]) + visible
}

// Of the places that are free, returns the first with ample room, or else the roomiest.
fn clearest(places: [Point], room_at: fn(Point) -> F64, is_free: fn(Point) -> Bool) -> Point {
  var best = places[0], most_room = -1.0
  for at in places {
    room = room_at(at)
    if room <= most_room or not is_free(at) { continue }
    if room >= ample_room { return at }
    best = at
    most_room = room
  }

  best
}

// For each square of the page, the pieces of links that come within `ample_room` of it.
type Grid { pieces: Map<(Int, Int), List<Piece>> }

data Piece { link: Size, segment: Segment }

fn square_at(at: Point) -> (Int, Int) { (square_number(at.x), square_number(at.y)) }

fn square_number(coordinate: F64) -> Int {
  (coordinate / square_size).floor().to_int() else panic("a link's points are finite")
}

fn Grid.of(lines: [Route]) -> Grid {
  var grid = Grid { pieces: Map() }
  for link, line in lines { grid.add(link, line) }

  grid
}

fn Grid.add(edit self, link: Size, line: Route) {
  for segment in line.segments() {
    for square in squares_near(segment) {
      @pieces.get_or_insert(square, []).push(Piece { link, segment })
    }
  }
}

fn Grid.remove(edit self, link: Size, line: Route) {
  for square in line.segments().flat_map(segment => squares_near(segment)) {
    @pieces[square].retain(piece => piece.link != link)
  }
}

fn squares_near(segment: Segment) -> List<(Int, Int)> {
  extent = Rect.around([segment.from, segment.to]).grown(ample_room)
  (first, last) = (square_at(extent.low()), square_at(extent.high()))
  half = point(square_size, square_size).scale(0.5)
  var near = List<(Int, Int)>()
  for x in first.0..=last.0 {
    for y in first.1..=last.1 {
      square = Rect { center: point(F64(x), F64(y)).scale(square_size) + half, half }
      if segment.hits(square.grown(ample_room)) { near.push((x, y)) }
    }
  }

  near
}

// The distance from a point to the nearest link other than `own`, up to `ample_room`.
fn Grid.room(self, at: Point, own: Size) -> F64 {
  nearby = @pieces.get(square_at(at)) else return ample_room
  var room = ample_room
  for piece in nearby {
    if piece.link != own { room = min(room, piece.segment.distance(at)) }
  }

  room
}

// Leaves out the link `own`. Unlike `room`, it sees beyond `ample_room`, as a long number needs.
fn Grid.has_link_within(self, reach: F64, at: Point, own: Size) -> Bool {
  (first, last) = (square_at(at - point(reach, reach)), square_at(at + point(reach, reach)))
  for x in first.0..=last.0 {
    for y in first.1..=last.1 {
      nearby = @pieces.get((x, y)) else continue
      if nearby.any(piece => piece.link != own and piece.segment.distance(at) < reach) {
        return true
      }
    }
  }

  false
}
