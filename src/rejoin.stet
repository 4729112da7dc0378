// Works out the rest of a flight from where the log says that the aircraft is.
import ./flight { Cruise, Flight, Speed }
import ./globe { Arc, Point, distance_km }
import ./position_log { Fix, PositionLog }
import ./route { Route, same_place_km }

// Below this many km/h, an aircraft is taken to be on the ground. A slow one cruises at less than
// an airliner takes off at.
fn flying_speed(planned: Cruise) -> F64 { min(150.0, planned.speed / 2.0) }

// An aircraft that's on the ground this near its origin or its destination is at that airfield.
const airfield_km = 8.0

// The aircraft holds its logged course for this long before it turns back to the route. So what
// the windows show now goes by where it's really pointing.
const hours_on_course = 1.0 / 60.0

// Level flight may include a step of 2,000 feet.
const level_meters = 700.0

// Two fixes that are further apart than this don't say how the aircraft flew between them.
const longest_silence = 30m

// Whether the flight leaves from this fix: at once, or from the origin at the scheduled time.
pub spec fn goes_on_from(flight: Flight, fix: Fix, route: Route, scheduled: Moment?) -> Bool {
  flight.leaves(flight.start, fix.position, fix.altitude)
    and (flight.start == fix.time
      or (flight.start > fix.time
        and scheduled == flight.start
        and distance_km(fix.position, route.origin().point) < 8.0))
}

// Returns the flight from the latest fix on, or none if the log has no fix yet. An aircraft at the
// gate doesn't leave before it's `scheduled` to.
pub fn rest_of_flight(
  route: Route,
  planned: Cruise,
  log: PositionLog,
  scheduled: Moment? = none,
) -> Flight? {
  claim (result is none) == (log.latest is none)
  claim if result is some(rest) and log.latest is some(fix) {
    goes_on_from(rest, fix, route, scheduled)
  }

  fix = try log.latest
  flown_km = km_flown(route, log.trail)
  cruise = cruise_ahead(log.recent, fix, planned, has_most_to_go(route, fix.position, flown_km))
  heading = course(log.recent, fix, planned)
  path = path_ahead(route, fix.position, heading, flown_km, cruise)
  is_at_gate = heading is none and distance_km(fix.position, route.origin().point) < airfield_km
  start = if is_at_gate and scheduled is some(departure) {
    max(departure, fix.time)
  } else {
    fix.time
  }

  Flight.new(path, start, fix.altitude, cruise)
}

fn path_ahead(
  route: Route,
  position: Point,
  heading: Point?,
  flown_km: F64,
  cruise: Cruise,
) -> List<Point> {
  claim result.size >= 2 and identical(result[0], position)

  // It ends at the destination, unless the aircraft has landed there.
  claim identical(result[result.size - 1], route.destination().point)
    or (heading is none and distance_km(position, route.destination().point) < 8.0)

  waypoints = route.points()
  next = next_waypoint(waypoints, position, flown_km)
  direct: List<Point> = [position] + waypoints[next..]
  forward = heading else {
    // A round trip is at its destination before it leaves, too.
    has_left = next == waypoints.size - 1 or flown_km > 2.0 * airfield_km
    has_landed = has_left and distance_km(position, route.destination().point) < airfield_km
    return if has_landed { [position, position] } else { direct }
  }

  // With little of the flight left, a whole minute would overshoot the destination.
  km_held = min(cruise.speed * hours_on_course, km_through(direct) / 2.0)
  held = Arc { start: position, heading: forward, length_km: km_held }
  turning_point = held.after(km_held).0
  [position, turning_point]
    + waypoints[next_waypoint(waypoints, turning_point, flown_km + km_held)..]
}

// How much a kilometer of disagreement with the distance flown counts against a leg, compared with
// a kilometer to the side of it. It's only meant to tell the way out from the way back.
const progress_weight = 0.05

// Where an aircraft is on a route: the waypoint that ends its leg, how far it is from the origin
// along the route, and how far it is to the side.
data Progress { next: Size, km_along: F64, km_aside: F64 }

// If the aircraft is known to have gone `onward` from here, it's on a leg that leads that way.
fn progress(waypoints: [Point], position: Point, flown_km: F64, onward: Point? = none) -> Progress {
  require waypoints.size >= 2
  claim 1 <= result.next < waypoints.size

  var best = Progress { next: 1, km_along: flown_km, km_aside: 0.0 }
  var best_score = F64.infinity(), leg_starts_at = 0.0
  for next in 1..waypoints.size {
    leg = Arc.between(waypoints[next - 1], waypoints[next])
    along = leg.nearest_km(position)
    (km_along, km_aside) = (leg_starts_at + along, distance_km(position, leg.after(along).0))
    score = km_aside + progress_weight * (km_along - flown_km).abs()
    leads_away = onward is some(later) and leg.nearest_km(later) <= along
    if score < best_score and not leads_away {
      (best, best_score) = (Progress { next, km_along, km_aside }, score)
    }

    leg_starts_at += leg.length_km
  }

  best
}

// Returns the index of the waypoint that an aircraft at `position` is making for.
fn next_waypoint(waypoints: [Point], position: Point, flown_km: F64) -> Size {
  require waypoints.size >= 2
  claim 1 <= result < waypoints.size

  found = progress(waypoints, position, flown_km)
  var next = found.next

  // An aircraft that's off the route doesn't swerve by more than about 45° to touch a waypoint.
  while next < waypoints.size - 1
      and distance_km(position, waypoints[next]) <= 1.4 * found.km_aside + same_place_km {
    next += 1
  }

  next
}

fn has_most_to_go(route: Route, position: Point, flown_km: F64) -> Bool {
  waypoints = route.points()
  km_left = km_through([position] + waypoints[next_waypoint(waypoints, position, flown_km)..])

  // At the halfway point itself, rounding mustn't decide.
  km_left > km_through(waypoints) / 2.0 + same_place_km
}

// This is longer than a holding pattern, or a departure the wrong way. So a move this long shows
// which way the aircraft is going along the route.
const stretch_km = 50.0

// The distance flown. Nobody saw how far the aircraft went before the log began, or in a gap. So
// this counts from where the latest gap left it on the route, once it's seen to go on from there.
fn km_flown(route: Route, trail: [Fix]) -> F64 {
  origin = route.origin().point
  seen = trail.map(fix => fix.position)
  for i in reverse 0..trail.size {
    if i > 0 and not is_gap(trail[i - 1], trail[i]) { continue }
    if distance_km(origin, seen[i]) < stretch_km { continue }
    onward = seen[i..].first_where(later => distance_km(seen[i], later) >= stretch_km) else continue
    resumed = progress(route.points(), seen[i], km_through([origin] + seen[..=i]), onward)
    return resumed.km_along + km_through(seen[i..])
  }

  km_through([origin] + seen)
}

// An aircraft may come back from a long silence just where it was before it.
fn is_gap(from: Fix, to: Fix) -> Bool {
  to.time - from.time > 5m or distance_km(from.position, to.position) >= stretch_km
}

fn km_through(points: [Point]) -> F64 {
  var km = 0.0
  for i in 1..points.size { km += distance_km(points[i - 1], points[i]) }
  km
}

fn hours_between(from: Fix, to: Fix) -> F64 { (to.time - from.time).float_seconds() / 3600.0 }

// Returns the way that the aircraft is going, or none if it isn't known to be flying.
fn course(recent: [Fix], latest: Fix, planned: Cruise) -> Point? {
  before = try recent.last_where(fix => latest.time - fix.time >= position_log.recent_spacing)
  arc = Arc.between(before.position, latest.position)
  if arc.length_km < flying_speed(planned) * hours_between(before, latest) { return none }
  arc.after(arc.length_km).1
}

fn cruise_ahead(recent: [Fix], latest: Fix, planned: Cruise, is_early: Bool) -> Cruise {
  // An aircraft that's coming down doesn't go back up to the planned height.
  if recent.any(fix => fix.altitude - latest.altitude > level_meters) {
    return Cruise { ..planned, altitude: latest.altitude }
  }

  // One that's low with most of the way to go is only waiting to climb.
  if is_early and latest.altitude < planned.altitude / 2.0 { return planned }

  // After a stretch of level flight, the log knows the wind and the height better than the plan.
  is_climbing = recent.any(fix => latest.altitude - fix.altitude > level_meters)
  if not is_climbing and average_speed(recent) is some(speed) and speed >= flying_speed(planned) {
    return Cruise { speed, altitude: latest.altitude }
  }

  planned
}

// Returns none unless the fixes have followed the aircraft for long enough.
fn average_speed(recent: [Fix]) -> Speed? {
  [first, second, ..] = recent else return none
  last = recent[recent.size - 1]
  if last.time - first.time < position_log.recent_span { return none }

  // All but the first are from the last few minutes, so only it can be before a long silence.
  if second.time - first.time > longest_silence { return none }
  Speed.of(km_through(recent.map(fix => fix.position)) / hours_between(first, last))
}
