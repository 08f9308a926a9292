// Where other links leave a mark no place of its own, bends its link out to a place that's clear.
part of marks

// How far to each side of a link a clear place is looked for, and in what steps.
const bypass_step = 8
const max_bypass = 240

// Takes what `place` took and returned. It never takes a clear place from another mark, and leaves
// a link as it is if there's no room near it.
pub fn make_room(
  boxes: [Rect],
  edges: [Edge],
  supports: [Size],
  edit found: List<Route>,
  edit places: List<Point>,
) {
  var page = Page {
    grid: Grid.of(found.map(route => as_drawn(route))),
    marks: List.filled_by(places.size, at => area_at(places[at], supports[at])),
  }

  for own, edge in edges {
    if page.is_clear(places[own], own) { continue }
    (route, place) = page.bypass(boxes, edge, own, found[own]) else continue
    page.grid.remove(own, as_drawn(found[own]))
    page.grid.add(own, as_drawn(route))
    page.marks[own].center = place
    found[own] = route
    places[own] = place
  }
}

// Where every link and its mark are.
data Page { grid: Grid, marks: List<Rect> }

// Returns a new route for the link `own`, and a clear place on it.
fn Page.bypass(self, boxes: [Rect], edge: Edge, own: Size, route: Route) -> (Route, Point)? {
  ends = [boxes[edge.0], boxes[edge.1]]
  for bend in bends_beside(route, ends) {
    if not @is_clear(bend, own) or not routes.can_bend_at(boxes, bend) { continue }
    detour = routes.by_way_of(boxes, edge, bend)
    line = as_drawn(detour)
    if @would_crowd_a_mark(line, own) { continue }

    places = choices(line, ends)
    place = clearest(places, at => @grid.room(at, own), at => @is_free(at, own, ends))
    if @is_free(place, own, ends) and @is_clear(place, own) { return (detour, place) }
  }

  none
}

// The nearest come first.
fn bends_beside(route: Route, ends: [Rect]) -> List<Point> {
  across = (ends[1].center - ends[0].center).perpendicular().normalize_or_zero()
  steps = route.steps(2.0)
  starts = [5, 4, 6, 3, 7, 2, 8, 1, 9].map(tenths => steps[steps.size * tenths / 10])
  var bends = List<Point>()
  for distance in bypass_step..=max_bypass by bypass_step {
    shift = across.scale(F64(distance))
    for start in starts { bends.extend([start + shift, start - shift]) }
  }

  bends
}

fn Page.is_clear(self, at: Point, own: Size) -> Bool {
  @grid.room(at, own) >= least_room and @is_free(at, own, [])
}

// The mark would overlap no other, and none of these boxes.
fn Page.is_free(self, at: Point, own: Size, boxes: [Rect]) -> Bool {
  area = Rect { ..@marks[own], center: at }
  for other, mark in @marks {
    if other != own and mark.overlaps(area) { return false }
  }

  not boxes.any(box => box.overlaps(area))
}

fn Page.would_crowd_a_mark(self, line: Route, own: Size) -> Bool {
  extent = Rect.around(line.points).grown(least_room)
  segments = line.segments()
  for other, mark in @marks {
    if other == own or not extent.holds(mark.center) { continue }
    room =
      segments.map(segment => segment.distance(mark.center)).min() else panic("a line has two ends")
    if room < least_room and room < @grid.room(mark.center, other) { return true }
  }

  false
}
