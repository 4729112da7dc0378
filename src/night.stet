// The night that an alarm is set to end, and whether a later forecast shows that it's over.
import ./daylight
import ./flight { Flight }
import ./forecast { Forecast }
import ./sun

// The darkness that ends in the passenger's sunrise. It `begins` at a sunset, or with the forecast.
pub data Night {
  begins: Moment,
  sunrise: Moment,
  km_left_at_sunrise: F64,
  known_altitude: F64,  // our height at the start of the forecast
} where begins <= sunrise

pub fn Night.before(sunrise: Moment, forecast: Forecast) -> Night {
  sunset =
    forecast.sun_events.last_where(event => event.crossing is :sunset and event.time < sunrise)
  Night {
    begins: sunset?.time else forecast.flight.start,
    sunrise,
    km_left_at_sunrise: forecast.flight.km_left(sunrise),
    known_altitude: forecast.flight.pose_at(forecast.flight.start).altitude,
  }
}

// Whether we're in the daylight after this night.
pub fn Night.is_over(self, forecast: Forecast, now: Moment) -> Bool {
  is_daylight = now >= forecast.flight.start and daylight.is_sun_up(forecast.flight, now)
  is_daylight and not @is_still_to_come(forecast, now)
}

// Whether the daylight now is the one before this night. A new position or a clock that's set back
// can return us to that, but only until the time of the sunrise.
fn Night.is_still_to_come(self, forecast: Forecast, now: Moment) -> Bool {
  if now >= @sunrise { return false }
  is_reached = now >= @begins or forecast.flight.km_left(now) <= @km_left_at_sunrise
  not is_reached or @is_still_evening(forecast, now)
}

// Whether the sun is up, though we've reached the night, only because it's late to set. Mostly the
// forecast shows that, with a sunset soon. But near a pole, a climb can bring back a sun that
// doesn't set again.
fn Night.is_still_evening(self, forecast: Forecast, now: Moment) -> Bool {
  @has_sunset_soon(forecast, now) or @is_lit_by_climb(forecast.flight, now)
}

// Whether the sun sets in the first half of what was to be left of the night.
fn Night.has_sunset_soon(self, forecast: Forecast, now: Moment) -> Bool {
  dark_from = max(now, @begins)
  halfway = dark_from + (@sunrise - dark_from) / 2
  forecast.next(:sunset, now) is some(sunset) and sunset.time < halfway
}

// Whether it's past noon below, and the sun would be down if we hadn't climbed.
fn Night.is_lit_by_climb(self, flight: Flight, now: Moment) -> Bool {
  (toward, position) = (sun.position(now), flight.pose_at(now).position)
  sun.is_past_noon(toward, position) and not sun.is_up(toward, position, @known_altitude)
}
