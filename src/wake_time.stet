// When to wake the passenger, and what for, by one forecast.
import ./daylight
import ./flight { Flight }
import ./forecast { Forecast }
import ./night { Night }
import ./seat { Seat, is_across_aisle }
import ./sun_events { SunEvent }

// The colors begin when the sun is 6° below where it rises.
const first_light_degrees = -6.0

const most_before_sunrise = 45m
const before_landing = 30m

pub type Purpose = sunrise(Night) | landing

pub fn Purpose.noun(self) -> Str {
  match self {
    :sunrise(_) => "sunrise"
    :landing => "landing"
  }
}

pub data WakeTime { time: Moment, purpose: Purpose }

// Whether this is a sunrise that's still to come, and is neither across the aisle nor only our
// climb at dusk.
pub spec fn is_mine(event: SunEvent, seat: Seat, now: Moment) -> Bool {
  event.crossing is :sunrise
    and event.time > now
    and not event.is_in_evening_climb
    and not (seat == :left and event.side == :right)
    and not (seat == :right and event.side == :left)
}

// The time may have come already.
pub fn of(forecast: Forecast, seat: Seat, now: Moment) -> WakeTime {
  spec for_landing = max(forecast.flight.arrival - 30m, forecast.flight.start)

  // It's in time for the landing, and for every sunrise of mine.
  claim forecast.flight.start <= result.time <= for_landing
  claim every event in forecast.sun_events {
    if is_mine(event, seat, now) { result.time < event.time }
  }

  // It doesn't cost more sleep than it has to, or wake me for a sunrise that I can't see.
  claim match result.purpose {
    :landing => result.time == for_landing
    :sunrise(night) => result.time >= night.sunrise - 45m and any event in forecast.sun_events {
      is_mine(event, seat, now) and event.time == night.sunrise
    }
  }

  flight = forecast.flight
  landing = WakeTime { time: max(flight.arrival - before_landing, flight.start), purpose: :landing }
  sunrise = my_sunrise(forecast.sun_events, seat, now) else return landing
  night = Night.before(sunrise, forecast)
  time = max(first_light(flight, night) else (sunrise - most_before_sunrise), flight.start)
  if time <= landing.time { WakeTime { time, purpose: :sunrise(night) } } else { landing }
}

pub fn my_sunrise(events: [SunEvent], seat: Seat, now: Moment) -> Moment? {
  claim if result is some(time) {
    any event in events { is_mine(event, seat, now) and event.time == time }
  }

  claim every event in events {
    if is_mine(event, seat, now) { result is some(time) and time <= event.time }
  }

  wanted =
    events.filter(event => not is_across_aisle(seat, event.side) and not event.is_in_evening_climb)
  sun_events.next(wanted, :sunrise, now)?.time
}

// Returns the night's last second of full darkness, unless that's too long before the sunrise.
fn first_light(flight: Flight, night: Night) -> Moment? {
  earliest = max(night.begins, night.sunrise - most_before_sunrise)
  var time = night.sunrise - 1s
  while time >= earliest {
    if daylight.sun_height_from(flight, time) <= first_light_degrees { return time }
    time -= 1s
  }

  none
}
