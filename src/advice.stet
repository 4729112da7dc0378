// The answer to the passenger's question: sleep, or wait for the dawn?
import ./flight { Flight }
import ./forecast { Forecast }
import ./light
import ./sun
import ./sun_events { SunEvent }
import ./window { Side }
import ./words

// A sunrise that's closer than this isn't worth falling asleep before.
const worth_waiting = 45m

// The sun is still rising until it's this far above the horizon.
const rising_degrees = 1.5

pub type Sky = dark | dawn(side: Side?, bearing: F64) | day
pub type Advice = landed | wait_up(SunEvent) | sleep_until(SunEvent) | no_sunrise(Sky)

pub fn at(forecast: Forecast, now: Moment) -> Advice {
  claim (result is :no_sunrise(_))
    == (now < forecast.flight.arrival and forecast.next(:sunrise, now) is none)
  claim if result is :wait_up(sunrise) | :sleep_until(sunrise) {
    identical(forecast.next(:sunrise, now), sunrise)
  }

  // The sun is only said to be rising now if it has just come up over the horizon.
  claim if result is :no_sunrise(:dawn(_, _)) {
    forecast.next(:sunrise, now - 5m) is some(sunrise) and sunrise.time <= now
  }

  if now >= forecast.flight.arrival { return :landed }
  match forecast.next(:sunrise, now) {
    some(sunrise) if sunrise.time - now <= worth_waiting => :wait_up(sunrise)
    some(sunrise) => :sleep_until(sunrise)
    none => :no_sunrise(sky_at(forecast.flight, now))
  }
}

// This goes by the sun itself, because a log's forecast doesn't reach back to a sunrise that's
// past. Until the aircraft leaves, it's the sky of the departure.
fn sky_at(flight: Flight, now: Moment) -> Sky {
  // The sun is only said to be rising now if it's up now.
  claim if result is :dawn(_, _) { not (light.sun_height_from(flight, now) <= 0.0) }

  time = max(now, flight.start)
  height = light.sun_height_from(flight, time)
  if height <= 0.0 { return :dark }
  if now < flight.start { return :day }
  if height > rising_degrees or light.sun_height_from(flight, time + 1s) <= height { return :day }
  (pose, toward) = (flight.pose_at(time), sun.position(time))
  :dawn(window.side_facing(pose, toward), window.bearing(pose, toward))
}

pub fn Advice.sentence(self, now: Moment) -> Text {
  claim result.starts_with("No sunrise") == (self is :no_sunrise(:day | :dark))

  match self {
    :landed => "The flight is over, and so is the forecast."
    :wait_up(sunrise) => "Stay awake! Sunrise is {when_and_where(sunrise, now)}."
    :sleep_until(sunrise) => "There's time to sleep. Sunrise is {when_and_where(sunrise, now)}."
    :no_sunrise(:dawn(side, bearing)) => "The sun is rising now, {words.direction(side, bearing)}! It's the last sunrise of this flight."
    :no_sunrise(:day) => "No sunrise during the rest of this flight. The sun is already up."
    :no_sunrise(:dark) => "No sunrise during the rest of this flight. Sleep well."
  }
}

fn when_and_where(event: SunEvent, now: Moment) -> Text {
  "in {words.minutes(event.time - now)}, {words.direction(event.side, event.bearing)}"
}
