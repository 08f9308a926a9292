// Where other links leave a mark no place of its own, bends its link out to a place that's clear.
part of marks

// How far to each side of a link a clear place is looked for, and in what steps.
const bypass_step = 8
const max_bypass = 240

// It never takes a clear place from another mark, and leaves a link as it is if there's no room
// near it.
fn Page.make_room(edit self) {
  for own in 0..@roads.size {
    if @is_clear(@roads[own].mark.center, own) { continue }
    bent = @bypass(own) else continue
    @grid.remove(own, as_drawn(@roads[own].route))
    @grid.add(own, as_drawn(bent.route))
    @roads[own] = bent
  }
}

// Returns the link `own` with a new route, and its mark in a clear place on that.
fn Page.bypass(self, own: Size) -> Road? {
  road = @roads[own]
  ends = @ends(own)
  for bend in bends_beside(road.route, ends) {
    if not @is_clear(bend, own) or not routes.can_bend_at(@boxes, bend) { continue }
    route = routes.by_way_of(@boxes, road.edge, bend)
    line = as_drawn(route)
    if @would_crowd_a_mark(line, own) { continue }

    center = @best_place(line, own)
    if @is_free(center, own, ends) and @is_clear(center, own) {
      return Road { ..road, route, mark: Rect { ..road.mark, center } }
    }
  }

  none
}

// The nearest come first.
fn bends_beside(route: Route, ends: [Rect]) -> List<Point> {
  across = (ends[1].center - ends[0].center).perpendicular().normalize_or_zero()
  steps = route.steps(2.0)
  starts = [5, 4, 6, 3, 7, 2, 8, 1, 9].map(tenths => steps[steps.size * tenths / 10])
  var bends = List<Point>()
  for distance in bypass_step..=max_bypass by bypass_step {
    shift = across.scale(F64(distance))
    for start in starts { bends.extend([start + shift, start - shift]) }
  }

  bends
}

// There, the mark would meet no other mark, and a diamond no other link.
fn Page.is_clear(self, at: Point, own: Size) -> Bool {
  @grid.room(at, own) >= least_room and @is_free(at, own, [])
}

fn Page.would_crowd_a_mark(self, line: Route, own: Size) -> Bool {
  extent = Rect.around(line.points).grown(least_room)
  segments = line.segments()
  for other, road in @roads {
    at = road.mark.center
    if other == own or not extent.holds(at) { continue }
    room = segments.map(segment => segment.distance(at)).min() else panic("a line has two ends")
    if room < least_room and room < @grid.room(at, other) { return true }
  }

  false
}
