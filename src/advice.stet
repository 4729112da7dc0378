// The answer to the passenger's question: sleep, or wait for the dawn?
import ./daylight
import ./forecast { Forecast }
import ./position_log { Fix }
import ./seat { Seat, is_across_aisle }
import ./sun
import ./sun_events { SunEvent }
import ./window { Side }
import ./words

// A sunrise that's closer than this isn't worth falling asleep before.
const worth_waiting = 45m

// The sun is still rising for this long after it has come up.
const rising_time = 5m

pub type Sky = dark | dawn(side: Side?, bearing: F64) | day | leaves_in_dark | leaves_in_day
pub type Advice = landed | wait_up(SunEvent) | sleep_until(SunEvent) | no_sunrise(Sky)

// A log's forecast doesn't reach back to a sunrise that's past, so `logged` has its recent fixes.
pub fn at(forecast: Forecast, now: Moment, logged: [Fix] = []) -> Advice {
  claim (result is :no_sunrise(_))
    == (now < forecast.flight.arrival and forecast.next(:sunrise, now) is none)
  claim if result is :wait_up(sunrise) | :sleep_until(sunrise) {
    identical(forecast.next(:sunrise, now), sunrise)
  }

  // The sun is only said to be rising now if it has just come up over the horizon.
  claim if result is :no_sunrise(:dawn(_, _)) {
    (forecast.next(:sunrise, now - 5m) is some(sunrise) and sunrise.time <= now)
      or any fix in logged { now - 5m < fix.time and is_dark_at(fix) }
  }

  if now >= forecast.flight.arrival { return :landed }
  match forecast.next(:sunrise, now) {
    some(sunrise) if sunrise.time - now <= worth_waiting => :wait_up(sunrise)
    some(sunrise) => :sleep_until(sunrise)
    none => :no_sunrise(sky_at(forecast, now, logged))
  }
}

// Describes the sky once no sunrise is left. Until the aircraft leaves, it's that of the departure.
fn sky_at(forecast: Forecast, now: Moment, logged: [Fix]) -> Sky {
  // What's said of the sky now is true now.
  claim if result is :dawn(_, _) | :day { daylight.sun_height_from(forecast.flight, now) > 0.0 }
  claim if result is :dark { not (daylight.sun_height_from(forecast.flight, now) > 0.0) }

  // The departure is spoken of just while it's still to come.
  claim (result is :leaves_in_dark | :leaves_in_day) == (now < forecast.flight.start)

  flight = forecast.flight
  is_dark = not daylight.is_sun_up(flight, max(now, flight.start))
  if now < flight.start {
    return if is_dark { :leaves_in_dark } else { :leaves_in_day }
  }

  if is_dark { return :dark }

  since = now - rising_time
  has_just_risen = forecast.next(:sunrise, since) is not none
    or logged.any(fix => since < fix.time and is_dark_at(fix))
  if not has_just_risen { return :day }
  (pose, toward) = (flight.pose_at(now), sun.position(now))
  :dawn(window.side_facing(pose, toward), window.bearing(pose, toward))
}

fn is_dark_at(fix: Fix) -> Bool {
  not sun.is_up(sun.position(fix.time), fix.position, fix.altitude)
}

pub fn Advice.sentence(self, now: Moment, seat: Seat, is_ringing: Bool = false) -> Text {
  claim result.starts_with("No sunrise") == (self is :no_sunrise(sky) and sky is not :dawn(_, _))

  match self {
    :landed => "The flight is over, and so is the forecast."
    :wait_up(sunrise) if is_across_aisle(seat, sunrise.side) =>
      "Sunrise is {when_and_where(sunrise, now, seat)}."
    :wait_up(sunrise) => "Stay awake! Sunrise is {when_and_where(sunrise, now, seat)}."
    :sleep_until(sunrise) =>
      "There's time to sleep. Sunrise is {when_and_where(sunrise, now, seat)}."
    :no_sunrise(:dawn(side, bearing)) => "The sun is rising now, {direction(side, bearing, seat)}! It's the last sunrise of this flight."
    :no_sunrise(:day) => "No sunrise during the rest of this flight. The sun is already up."
    :no_sunrise(:dark) if is_ringing => "No sunrise during the rest of this flight."
    :no_sunrise(:dark) => "No sunrise during the rest of this flight. Sleep well."
    :no_sunrise(:leaves_in_day) =>
      "No sunrise during this flight. The sun will be up when we leave."
    :no_sunrise(:leaves_in_dark) => "No sunrise during this flight. It will be dark when we leave."
  }
}

fn when_and_where(event: SunEvent, now: Moment, seat: Seat) -> Text {
  "in {words.minutes(event.time - now)}, {direction(event.side, event.bearing, seat)}"
}

fn direction(side: Side?, bearing: F64, seat: Seat) -> Text {
  if seat is none or side is none { return words.direction(side, bearing) }
  if is_across_aisle(seat, side) { "across the aisle" } else { "on your side" }
}
