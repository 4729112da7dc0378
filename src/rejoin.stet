// Works out the rest of a flight from where the log says that the aircraft is.
import ./doubt
import ./flight { Cruise, Flight, Speed }
import ./globe { Arc, Point, distance_km }
import ./pace { airfield_km, flying_speed, hours_between, level_meters }
import ./position_log { Fix, PositionLog }
import ./progress { Progress }
import ./route { Route, same_place_km }

// The aircraft holds its logged course for this long before it turns back to the route. So what
// the windows show now goes by where it's really pointing.
const hours_on_course = 1.0 / 60.0

// Whether the flight leaves from this fix: at once, or from the origin at the scheduled time.
pub spec fn goes_on_from(flight: Flight, fix: Fix, route: Route, scheduled: Moment?) -> Bool {
  flight.leaves(flight.start, fix.position, fix.altitude)
    and (flight.start == fix.time
      or (flight.start > fix.time
        and scheduled == flight.start
        and distance_km(fix.position, route.origin().point) < 8.0))
}

// Returns the flight from the latest fix on, or none if the log has no fix yet. An aircraft at the
// gate doesn't leave before it's `scheduled` to.
pub fn rest_of_flight(
  route: Route,
  planned: Cruise,
  log: PositionLog,
  scheduled: Moment? = none,
) -> Flight? {
  claim (result is none) == (log.latest is none)
  claim if result is some(rest) and log.latest is some(fix) {
    goes_on_from(rest, fix, route, scheduled)
  }

  fix = try log.latest
  Progress { km_along, steps } = progress.of(route, planned, log, fix)
  is_early = has_most_to_go(route, fix.position, km_along)
  cruise = cruise_ahead(log.recent, fix, pace.average_speed(steps, log.recent), planned, is_early)
  heading = course(log.recent, fix, planned)
  path = path_ahead(route, fix.position, heading, km_along, has_been_away(route, log.trail), cruise)
  is_at_gate = heading is none and distance_km(fix.position, route.origin().point) < airfield_km
  start = if is_at_gate and scheduled is some(departure) {
    max(departure, fix.time)
  } else {
    fix.time
  }

  Flight.new(path, start, fix.altitude, cruise)
}

fn path_ahead(
  route: Route,
  position: Point,
  heading: Point?,
  km_along: F64,
  was_away: Bool,
  cruise: Cruise,
) -> List<Point> {
  claim result.size >= 2 and identical(result[0], position)

  // It ends at the destination, unless the aircraft has landed there.
  claim identical(result[result.size - 1], route.destination().point)
    or (heading is none and distance_km(position, route.destination().point) < 8.0)

  waypoints = route.points()
  next = next_waypoint(waypoints, position, km_along)
  direct: List<Point> = [position] + waypoints[next..]
  forward = heading else {
    // A round trip is at its destination before it leaves, too.
    has_left = next == waypoints.size - 1 or was_away
    has_landed = has_left and distance_km(position, route.destination().point) < airfield_km
    return if has_landed { [position, position] } else { direct }
  }

  // With little of the flight left, a whole minute would overshoot the destination.
  km_held = min(cruise.speed * hours_on_course, km_through(direct) / 2.0)
  held = Arc { start: position, heading: forward, length_km: km_held }
  turning_point = held.after(km_held).0
  [position, turning_point]
    + waypoints[next_waypoint(waypoints, turning_point, km_along + km_held)..]
}

// Returns the index of the waypoint that ends the aircraft's leg, and how far it is to the side.
fn leg_at(waypoints: [Point], position: Point, km_along: F64) -> (Size, F64) {
  require waypoints.size >= 2
  claim 1 <= result.0 < waypoints.size

  var best: (Size, F64) = (1, 0.0), best_score = F64.infinity(), leg_starts_at = 0.0
  for next in 1..waypoints.size {
    leg = Arc.between(waypoints[next - 1], waypoints[next])
    along = leg.nearest_km(position)
    km_aside = distance_km(position, leg.after(along).0)
    km_skipped = (leg_starts_at + along - km_along).abs()
    score = doubt.for_being_aside(km_aside) + doubt.per_km_skipped * km_skipped
    if score < best_score { (best, best_score) = ((next, km_aside), score) }
    leg_starts_at += leg.length_km
  }

  best
}

// Returns the index of the waypoint that an aircraft at `position` is making for.
fn next_waypoint(waypoints: [Point], position: Point, km_along: F64) -> Size {
  require waypoints.size >= 2
  claim 1 <= result < waypoints.size

  (leg_end, km_aside) = leg_at(waypoints, position, km_along)
  var next = leg_end

  // An aircraft that's off the route doesn't swerve by more than about 45° to touch a waypoint.
  while next < waypoints.size - 1
      and distance_km(position, waypoints[next]) <= 1.4 * km_aside + same_place_km {
    next += 1
  }

  next
}

fn has_most_to_go(route: Route, position: Point, km_along: F64) -> Bool {
  waypoints = route.points()
  km_left = km_through([position] + waypoints[next_waypoint(waypoints, position, km_along)..])

  // At the halfway point itself, rounding mustn't decide.
  km_left > km_through(waypoints) / 2.0 + same_place_km
}

fn has_been_away(route: Route, trail: [Fix]) -> Bool {
  km_through([route.origin().point] + trail.map(fix => fix.position)) > 2.0 * airfield_km
}

fn km_through(points: [Point]) -> F64 {
  var km = 0.0
  for i in 1..points.size { km += distance_km(points[i - 1], points[i]) }
  km
}

// Returns the way that the aircraft is going, or none if it isn't known to be flying.
fn course(recent: [Fix], latest: Fix, planned: Cruise) -> Point? {
  before = try recent.last_where(fix => latest.time - fix.time >= position_log.recent_spacing)
  arc = Arc.between(before.position, latest.position)
  if arc.length_km < flying_speed(planned) * hours_between(before, latest) { return none }
  arc.after(arc.length_km).1
}

fn cruise_ahead(
  recent: [Fix],
  latest: Fix,
  logged_speed: Speed?,
  planned: Cruise,
  is_early: Bool,
) -> Cruise {
  // An aircraft that's coming down doesn't go back up to the planned height.
  if recent.any(fix => fix.altitude - latest.altitude > level_meters) {
    return Cruise { ..planned, altitude: latest.altitude }
  }

  // One that's low with most of the way to go is only waiting to climb.
  if is_early and latest.altitude < planned.altitude / 2.0 { return planned }

  // After a stretch of level flight, the log knows the wind and the height better than the plan.
  is_climbing = recent.any(fix => latest.altitude - fix.altitude > level_meters)
  if not is_climbing and logged_speed is some(speed) and speed >= flying_speed(planned) {
    return Cruise { speed, altitude: latest.altitude }
  }

  planned
}
