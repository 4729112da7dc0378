// How far a logged aircraft flew from each fix to the next, and so how fast it's going.
import ./airfield
import ./flight { Cruise, Speed }
import ./globe { Arc, distance_km }
import ./history { recent_span }
import ./phase
import ./position_log { Fix }

// Two fixes that are further apart than this don't say how the aircraft flew between them.
const longest_silence = 30m

// A smaller turn than this may only be a correction of the course.
const least_turn = 15.0.to_radians()

pub fn hours_between(from: Fix, to: Fix) -> F64 { (to.time - from.time).float_seconds() / 3600.0 }

pub data Step { from: Fix, to: Fix, km: F64 }

// Returns how much longer it was than a straight line.
pub fn Step.km_of_turning(self) -> F64 { @km - distance_km(@from.position, @to.position) }

// Returns the step that comes after the `earlier` ones. It's `km_by_route` if it kept to the route.
//
// It's no shorter than a straight line, and no longer than the turns of the route or of the log
// allow. Between the two, the fixes can't say, so the aircraft is taken to have kept its speed.
pub fn step(earlier: [Step], from: Fix, to: Fix, km_by_route: F64, planned: Cruise) -> Step {
  straight = Arc.between(from.position, to.position)
  km = speed_expected(earlier, from, to, planned) * hours_between(from, to)
  turn = if earlier.last() is some(last) { turn_between(last, straight) } else { 0.0 }

  // An aircraft that turns off its course, and gets less than half as far as it would have, may
  // have flown whole circles.
  if phase.is_high(from, planned) and turn > least_turn and straight.length_km < km / 2.0 {
    return Step { from, to, km }
  }

  km_if_turning = straight.length_km / (turn / 2.0).cos()
  most_km = max(straight.length_km, max(km_by_route, km_if_turning))
  Step { from, to, km: km.clamp(straight.length_km, most_km) }
}

// Returns the angle in radians, from 0 to π.
fn turn_between(last: Step, next: Arc) -> F64 {
  arrival = Arc.between(last.from.position, last.to.position)
  heading = arrival.after(arrival.length_km).1
  heading.cross(next.heading).length().atan2(heading.dot(next.heading))
}

// Returns 0 if the aircraft may have been on the ground.
fn speed_expected(earlier: [Step], from: Fix, to: Fix, planned: Cruise) -> F64 {
  if not phase.is_high(from, planned) and to.time - from.time > longest_silence { return 0.0 }
  if level_speed(earlier, from) is some(speed) { return speed }

  // An airfield may be high too.
  km = distance_km(from.position, to.position)
  is_flying = km >= phase.flying_speed(planned) * hours_between(from, to)
    or (phase.is_high(from, planned) and km >= airfield.radius_km)
  if is_flying { planned.speed } else { 0.0 }
}

// Returns the speed over the last few minutes of level flight up to `latest`, if there are any.
fn level_speed(steps: [Step], latest: Fix) -> F64? {
  last_left_out = steps.find_last_where(step => {
    latest.time - step.to.time >= recent_span
      or step.to.time - step.from.time > longest_silence
      or (step.from.altitude - latest.altitude).abs() > phase.level_meters
  })

  speed_over(steps[(last_left_out else -1) + 1..])
}

fn speed_over(steps: [Step]) -> F64? {
  (first, last) = (try steps.first(), try steps.last())
  steps.sum(step => step.km) / hours_between(first.from, last.to)
}

// Returns the speed over the `recent` fixes, or none unless they have followed the aircraft for
// long enough.
pub fn average(steps: [Step], recent: [Fix]) -> Speed? {
  [first, second, ..] = recent else return none
  last = recent[recent.size - 1]
  if last.time - first.time < recent_span { return none }

  // All but the first are from the last few minutes, so only it can be before a long silence.
  if second.time - first.time > longest_silence { return none }
  Speed.of(try speed_over(steps.filter(step => first.time < step.to.time <= last.time)))
}
