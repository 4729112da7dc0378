// Works out the rest of a flight from where the log says that the aircraft is.
import ./airfield
import ./flight { Cruise, Flight, Speed }
import ./globe { Arc, Point, distance_km }
import ./ground_speed { hours_between }
import ./history { recent_spacing }
import ./phase
import ./position_log { Fix, PositionLog }
import ./progress { Progress }
import ./route { Route }
import ./route_ahead { leads_from }

// The aircraft holds its logged course for this long before it turns back to the route. So what
// the windows show now goes by where it's really pointing.
const hours_on_course = 1.0 / 60.0

// Whether the flight leaves from this fix: at once, or from the origin at the scheduled time.
pub spec fn goes_on_from(flight: Flight, fix: Fix, route: Route, scheduled: Moment?) -> Bool {
  flight.leaves(flight.start, fix.position, fix.altitude)
    and (flight.start == fix.time
      or (flight.start > fix.time
        and scheduled == flight.start
        and distance_km(fix.position, route.origin().point) < 8.0))
}

// Returns the flight from the latest fix on, or none if the log has no fix yet. An aircraft at the
// gate doesn't leave before it's `scheduled` to.
pub fn rest_of_flight(
  route: Route,
  planned: Cruise,
  log: PositionLog,
  scheduled: Moment? = none,
) -> Flight? {
  claim (result is none) == (log.latest is none)
  claim if result is some(rest) and log.latest is some(fix) {
    goes_on_from(rest, fix, route, scheduled)
  }

  // It ends at the destination, unless the aircraft has landed there.
  claim before Flight.new(points, _, _, _) {
    log.latest is some(fix)
      and (leads_from(points, fix.position, route)
        or (course(log.history.recent, fix, planned) is none
          and distance_km(fix.position, route.destination().point) < 8.0))
  }

  // The speed goes by no position from before a jump.
  claim before ground_speed.average(measured, fixes) {
    progress.are_since_jumps(measured, log.history)
      and every fix in fixes { log.history.is_since_jumps(fix) }
  }

  fix = try log.latest
  recent = log.history.recent
  Progress { ahead, steps } = progress.of(route, planned, log, fix)
  logged_speed = ground_speed.average(steps, recent)
  cruise = cruise_ahead(recent, fix, logged_speed, planned, ahead.is_most_of(route))
  if course(recent, fix, planned) is some(heading) {
    path = ahead.after_holding(route, heading, cruise.speed * hours_on_course)
    return Flight.new(path, fix.time, fix.altitude, cruise)
  }

  start = if airfield.is_at_origin(route, fix.position) and scheduled is some(departure) {
    max(departure, fix.time)
  } else {
    fix.time
  }

  has_landed = airfield.has_landed(route, ahead, log.history.trail)
  Flight.new(
    if has_landed { [fix.position, fix.position] } else { ahead.path },
    start,
    fix.altitude,
    cruise,
  )
}

// Returns the way that the aircraft is going, or none if it isn't known to be flying.
fn course(recent: [Fix], latest: Fix, planned: Cruise) -> Point? {
  before = try recent.last_where(fix => latest.time - fix.time >= recent_spacing)
  arc = Arc.between(before.position, latest.position)
  if arc.length_km < phase.flying_speed(planned) * hours_between(before, latest) { return none }
  arc.after(arc.length_km).1
}

fn cruise_ahead(
  recent: [Fix],
  latest: Fix,
  logged_speed: Speed?,
  planned: Cruise,
  is_early: Bool,
) -> Cruise {
  // An aircraft that's coming down doesn't go back up to the planned height.
  if recent.any(fix => fix.altitude - latest.altitude > phase.level_meters) {
    return Cruise { ..planned, altitude: latest.altitude }
  }

  // One that's low with most of the way to go is only waiting to climb.
  if is_early and not phase.is_high(latest, planned) { return planned }

  // After a stretch of level flight, the log knows the wind and the height better than the plan.
  is_climbing = recent.any(fix => latest.altitude - fix.altitude > phase.level_meters)
  if not is_climbing and logged_speed is some(speed) and speed >= phase.flying_speed(planned) {
    return Cruise { speed, altitude: latest.altitude }
  }

  planned
}
