// What's left of a route, from a position that's on it or beside it.
//
// The locator decides how far along the route we are, from the whole log. But its legs may each
// stand for several short ones, and it knows nothing of a position that's yet to be flown to. So
// this turns its distance into a waypoint to make for.
import ./doubt
import ./globe { Arc, Point, distance_km, km_through }
import ./legs
import ./route { Route, same_place_km }

pub type RouteAhead {
  pub readonly path: List<Point>,  // the position, and then the waypoints that are still to come
  km_along: F64,
} where path.size >= 2

// Whether the path leads from this position to the route's destination.
pub spec fn leads_from(path: [Point], position: Point, route: Route) -> Bool {
  path.size >= 2
    and identical(path[0], position)
    and identical(path[path.size - 1], route.destination().point)
}

pub fn RouteAhead.new(route: Route, position: Point, km_along: F64) -> RouteAhead {
  claim leads_from(result.path, position, route)

  waypoints = route.points()
  RouteAhead {
    path: [position] + waypoints[next_waypoint(waypoints, position, km_along)..],
    km_along,
  }
}

// Returns the index of the waypoint that ends the aircraft's leg, and how far it is to the side.
// It's the leg at `km_along`, unless the position is enough nearer to another, as it is in a cut
// corner.
fn leg_at(waypoints: [Point], position: Point, km_along: F64) -> (Size, F64) {
  require waypoints.size >= 2
  claim 1 <= result.0 < waypoints.size

  passes = legs.nearest_on_each(waypoints, position)
  leg = passes.find_min_by(pass => doubt.for_pass(pass, km_along)) else panic("there's a leg")
  (leg + 1, passes[leg].km_aside)
}

// Returns the index of the waypoint that an aircraft at `position` is making for.
fn next_waypoint(waypoints: [Point], position: Point, km_along: F64) -> Size {
  require waypoints.size >= 2
  claim 1 <= result < waypoints.size

  (leg_end, km_aside) = leg_at(waypoints, position, km_along)
  var next = leg_end

  // An aircraft that's off the route doesn't swerve by more than about 45° to touch a waypoint.
  while next < waypoints.size - 1
      and distance_km(position, waypoints[next]) <= 1.4 * km_aside + same_place_km {
    next += 1
  }

  next
}

pub fn RouteAhead.is_on_last_leg(self) -> Bool { @path.size == 2 }

pub fn RouteAhead.is_most_of(self, route: Route) -> Bool {
  // At the halfway point itself, rounding mustn't decide.
  km_through(@path) > km_through(route.points()) / 2.0 + same_place_km
}

// Returns the path of an aircraft that holds this heading for `km` before it turns back to the
// route.
pub fn RouteAhead.after_holding(self, route: Route, heading: Point, km: F64) -> List<Point> {
  claim leads_from(result, @path[0], route)

  // With little of the flight left, that could overshoot the destination.
  km_held = min(km, km_through(@path) / 2.0)
  (turning_point, _) = Arc { start: @path[0], heading, length_km: km_held }.after(km_held)
  [@path[0]] + RouteAhead.new(route, turning_point, @km_along + km_held).path
}
