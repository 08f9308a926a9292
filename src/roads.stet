// A link as it's drawn.
import ./geometry { Rect, point }
import ./routes { Route }
import ./stress { Edge }

// A link's mark is its diamond or its number, and `mark` is the square that it takes up.
pub data Road { edge: Edge, support: Size, route: Route, mark: Rect }

// The mark waits at the start of the route, until `marks.place` finds it a place.
pub fn Road.new(edge: Edge, support: Size, take route: Route) -> Road {
  radius = mark_radius(support)
  mark = Rect { center: route.points[0], half: point(radius, radius) }
  Road { edge, support, route, mark }
}

// The radius of the circle around a link's number. A diamond fits in that of the number 1.
pub fn mark_radius(support: Int) -> F64 { 6.0 + 3.0 * F64("{support}".size) }
