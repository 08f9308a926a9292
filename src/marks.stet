// Finds a place on each link for its diamond or its number.
import ./geometry { Point, Rect, Segment, point }
import ./roads { Road }
import ./routes { Route }
import ./svg

part bypasses

// A mark that's this far from every other link plainly belongs to its own.
const ample_room = 14.0

// At this distance from other links, a diamond doesn't reach them.
const least_room = 6.0

const square_size = 48.0

// `crowded_count` is the number of marks that another link still runs under.
pub data Placement { roads: List<Road>, crowded_count: Int }

// Returns the roads in the same order, each with its mark in place, and some bent to make room.
pub fn place(boxes: [Rect], take roads: List<Road>) -> Placement {
  var page = Page.of(boxes, roads)
  page.place_marks()
  page.make_room()
  Placement { crowded_count: page.count_crowded(), roads: take page.roads }
}

// All that's on the map. `grid` has the lines of all the roads, and the first `marked_count` of
// them have their marks in place. Here a link is known by its position in `roads`.
type Page { boxes: [Rect], roads: List<Road>, grid: Grid, marked_count: Size = 0 }

fn Page.of(boxes: [Rect], take roads: List<Road>) -> Page {
  var grid = Grid { pieces: Map() }
  for link, road in roads { grid.add(link, as_drawn(road.route)) }

  Page { boxes, roads, grid }
}

fn Page.place_marks(edit self) {
  for own in 0..@roads.size {
    @roads[own].mark.center = @best_place(as_drawn(@roads[own].route), own)
    @marked_count += 1
  }
}

// Of the free places on this line for the link `own`, returns the first with ample room, or else
// the roomiest. If none is free, it's the middle.
fn Page.best_place(self, line: Route, own: Size) -> Point {
  ends = @ends(own)
  places = choices(line, ends)
  var best = places[0], most_room = -1.0
  for at in places {
    room = @grid.room(at, own)
    if room <= most_room or not @is_free(at, own, ends) { continue }
    if room >= ample_room { return at }
    best = at
    most_room = room
  }

  best
}

// The boxes that the link joins.
fn Page.ends(self, own: Size) -> [Rect; 2] {
  edge = @roads[own].edge
  [@boxes[edge.0], @boxes[edge.1]]
}

// There, the mark of the link `own` would overlap none of these boxes, and no other mark.
fn Page.is_free(self, at: Point, own: Size, boxes: [Rect]) -> Bool {
  area = Rect { ..@roads[own].mark, center: at }
  if boxes.any(box => box.overlaps(area)) { return false }
  for other, road in @roads[..@marked_count] {
    if other != own and road.mark.overlaps(area) { return false }
  }

  true
}

// Counts the marks that another link runs under.
fn Page.count_crowded(self) -> Int {
  var count = 0
  for own, road in @roads {
    reach = if road.support == 1 { least_room } else { road.mark.half.x }
    if @grid.has_link_within(reach, road.mark.center, own) { count += 1 }
  }

  count
}

fn as_drawn(route: Route) -> Route { Route { points: svg.along_bent_line(route.points) } }

// Returns places all along the link's visible part. A few that are near its middle come first.
fn choices(line: Route, ends: [Rect]) -> List<Point> {
  visible = line.steps(2.0).filter(at => not ends.any(box => box.holds(at)))
  [5, 4, 6, 3, 7, 2, 8].map(tenths => visible[visible.size * tenths / 10]) + visible
}

// For each square of the page, the pieces of links that come within `ample_room` of it.
type Grid { pieces: Map<(Int, Int), List<Piece>> }

data Piece { link: Size, segment: Segment }

fn square_at(at: Point) -> (Int, Int) { (square_number(at.x), square_number(at.y)) }

fn square_number(coordinate: F64) -> Int {
  (coordinate / square_size).floor().to_int() else panic("a link's points are finite")
}

fn Grid.add(edit self, link: Size, line: Route) {
  for segment in line.segments() {
    for square in squares_near(segment) {
      @pieces.get_or_insert(square, []).push(Piece { link, segment })
    }
  }
}

fn Grid.remove(edit self, link: Size, line: Route) {
  for square in line.segments().flat_map(segment => squares_near(segment)) {
    @pieces[square].retain(piece => piece.link != link)
  }
}

fn squares_near(segment: Segment) -> List<(Int, Int)> {
  extent = Rect.around([segment.from, segment.to]).grown(ample_room)
  (first, last) = (square_at(extent.low()), square_at(extent.high()))
  half = point(square_size, square_size).scale(0.5)
  var near = List<(Int, Int)>()
  for x in first.0..=last.0 {
    for y in first.1..=last.1 {
      square = Rect { center: point(F64(x), F64(y)).scale(square_size) + half, half }
      if segment.hits(square.grown(ample_room)) { near.push((x, y)) }
    }
  }

  near
}

// The distance from a point to the nearest link other than `own`, up to `ample_room`.
fn Grid.room(self, at: Point, own: Size) -> F64 {
  nearby = @pieces.get(square_at(at)) else return ample_room
  var room = ample_room
  for piece in nearby {
    if piece.link != own { room = min(room, piece.segment.distance(at)) }
  }

  room
}

// Leaves out the link `own`. Unlike `room`, it sees beyond `ample_room`, as a long number needs.
fn Grid.has_link_within(self, reach: F64, at: Point, own: Size) -> Bool {
  (first, last) = (square_at(at - point(reach, reach)), square_at(at + point(reach, reach)))
  for x in first.0..=last.0 {
    for y in first.1..=last.1 {
      nearby = @pieces.get((x, y)) else continue
      if nearby.any(piece => piece.link != own and piece.segment.distance(at) < reach) {
        return true
      }
    }
  }

  false
}
