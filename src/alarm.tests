import ./daylight
import ./flight { Altitude, Cruise, Flight, airliner }
import ./globe
import ./samples { at, flight_over, sundial_hours }
import ./sun

// At this equinox the sun sets on an aircraft over 0°E at 18:24, and rises on it at 05:51.
const noon = at("2027-03-20T12:00:00Z")

// Returns the forecast from a position on the equator to `destination`, which is east of it.
fn from_fix(time: Moment, east: F64, destination: F64, cruise: Cruise = airliner) -> Forecast {
  path = [east, (east + destination) / 2.0, destination].map(each => globe.point(0.0, each))
  Forecast.new(Flight.new(path, time, 11_000.0, cruise), [])
}

fn outline(alarm: Alarm) -> Text {
  match alarm {
    :off => "off"
    :set(wake) => "set for the {wake.purpose.noun()}"
    :ringing(purpose) => "ringing for the {purpose.noun()}"
    :snoozed(snooze) => "snoozed for the {snooze.purpose.noun()}"
  }
}

fn after_fix(alarm: Alarm, time: Moment, east: F64, destination: F64) -> Text {
  outline(alarm.updated(from_fix(time, east, destination), none, time))
}

// Its sunrise is over half an hour from each end of the flight.
fn into_dawn() -> Forecast { from_fix(noon + 17h, -1.0, 16.0) }

// Returns an alarm that's ringing for that sunrise.
fn at_first_light(forecast: Forecast) -> Alarm {
  start(forecast, none, forecast.sun_events[0].time - 15m)
}

fn wait_of(alarm: Alarm, now: Moment) -> Duration? {
  if alarm is :snoozed(snooze) { snooze.time - now } else { none }
}

// Returns the forecast from this height over a place on the Greenwich meridian, for a flight east.
fn climbing_from(time: Moment, north: F64, altitude: Altitude, cruise: Cruise) -> Forecast {
  path = [globe.point(north, 0.0), globe.point(north, 40.0), globe.point(north, 80.0)]
  Forecast.new(Flight.new(path, time, altitude, cruise), [])
}

fn is_dawn_by(limit: Moment, sunrise: Moment, forecasts: [Forecast]) -> Bool {
  places = forecasts.map(forecast => forecast.flight.pose_at(sunrise).position)
  sunrise <= limit and places.any(place => sundial_hours(sunrise, place) < 12.0)
}

// Which daylight rings the alarm

test "the daylight before my night doesn't ring the alarm, and the daylight after does" {
  alarm = start(from_fix(noon, 0.0, 220.0), none, noon)
  expect after_fix(alarm, noon + 1m, 0.13, 220.0) == "set for the sunrise"
  expect after_fix(alarm, noon + 1m, 80.0, 220.0) == "set for the sunrise"
  expect after_fix(alarm, noon + 13h, 103.0, 220.0) == "ringing for the sunrise"

  // This one is past the place where the sun was to rise, but before the night was to begin.
  expect after_fix(alarm, noon + 4h, 210.0, 220.0) == "ringing for the sunrise"
}

test "a sunrise that we'll now land before doesn't ring the alarm in the daylight" {
  alarm = start(from_fix(noon, 0.0, 105.0), none, noon)
  expect outline(alarm) == "set for the sunrise"
  fast = from_fix(noon + 1m, 0.13, 105.0, Cruise { ..airliner, speed: each(1300.0, 5000.0) })
  expect outline(alarm.updated(fast, none, noon + 1m)) == "set for the landing"
}

test "going back to before the sunset isn't a sunrise" {
  dusk = noon + 6h + 30m
  alarm = start(from_fix(dusk, 0.0, 100.0), none, dusk)
  (time, east) = each((dusk + 1m, -3.0), (dusk + 1m, -30.0), (dusk - 2h, 0.0))
  expect daylight.sun_height_from(from_fix(time, east, 100.0).flight, time) > 0.0
  expect after_fix(alarm, time, east, 100.0) == "set for the sunrise"
}

test "the daylight at the gate isn't my sunrise" {
  forecast = Forecast.new(flight_over([(0.0, 0.0), (0.0, 60.0)], "2027-03-21T01:00:00Z"), [])
  alarm = start(forecast, none, noon - 12h)
  expect outline(alarm) == "set for the sunrise" and alarm.updated(forecast, none, noon) == alarm
}

test "a sunrise across the aisle, on the day before mine, doesn't ring the alarm" {
  flight = flight_over([(0.0, 0.0), (30.0, 60.0), (-40.0, -150.0)], "2027-03-20T00:00:00Z")
  forecast = Forecast.new(flight, [])
  alarm = start(forecast, :left, flight.start)
  expect outline(alarm) == "set for the sunrise"
  expect alarm.updated(forecast, :left, forecast.sun_events[0].time + 1m) == alarm
}

test "a jump over a whole day leaves the alarm set for what's still to come" {
  alarm = start(from_fix(noon, 0.0, 220.0), none, noon)
  expect after_fix(alarm, noon + 22h, 174.0, 220.0) == "set for the sunrise"
  expect after_fix(alarm, noon + 22h, 174.0, 200.0) == "set for the landing"
}

// The aircraft is fast, so that the forecasts are cheap.
test "a jump ahead from the night rings the alarm for the sunrise if the sun is up" (
  minutes: u8,
  degrees: u8,
) {
  (night, cruise) = (noon + 7h, Cruise { ..airliner, speed: 5000.0 })
  alarm = start(from_fix(night, 0.0, 300.0, cruise), none, night)
  time = night + 2m * minutes
  later = from_fix(time, F64(degrees) * 0.7, 300.0, cruise)
  expect outline(alarm) == "set for the sunrise"
  if daylight.sun_height_from(later.flight, time) > 0.0 {
    expect outline(alarm.updated(later, none, time)) == "ringing for the sunrise"
  }
}

// The real climb may be nothing like the forecast one, and the log may miss it. Far north in the
// summer, the sun that it brings back may not set again.
test "no climb at dusk rings the alarm, wherever it is and however high it goes" (
  north: u8,
  day: u8,
  minutes_after_sunset: u8,
  planned: Altitude,
  reached: Altitude,
) {
  latitude = F64(north % 65)
  var now = noon + 24h * day
  while sun.is_up(sun.position(now), globe.point(latitude, 0.0), 0.0) { now += 1m }
  now += 1m * (minutes_after_sunset % 20)
  cruise = Cruise { ..airliner, altitude: planned }
  before = climbing_from(now, latitude, 0.0, cruise)
  after = climbing_from(now + 10m, latitude, reached, cruise)

  // The shortest of these nights has its dawn within 45 minutes.
  alarm = start(before, none, now).updated(after, none, now + 10m)
  expect not (alarm is :ringing(:sunrise(night))
    and not is_dawn_by(now + 55m, night.sunrise, [before, after]))
}

test "an unexpected climb at dusk, into a sun that won't set again, doesn't ring the alarm" {
  dusk = at("2027-06-21T23:20:00Z")
  low = Cruise { speed: 300.0, altitude: 1000.0 }
  alarm = start(climbing_from(dusk, 64.0, 1000.0, low), none, dusk)
  expect outline(alarm) == "set for the sunrise"
  high = climbing_from(dusk + 10m, 64.0, 11_000.0, low)
  expect daylight.sun_height_from(high.flight, dusk + 10m) > 0.0
  expect outline(alarm.updated(high, none, dusk + 10m)) == "set for the landing"
}

// The snooze

test "a snooze is only cut short if it would reach the sunrise or the landing" {
  forecast = into_dawn()
  (ringing, event) = each(
    (at_first_light(forecast), forecast.sun_events[0].time),
    (at_first_light(forecast), forecast.flight.arrival),
    (Alarm.ringing(:landing), forecast.flight.arrival),
  )

  for (left, wait) in [(10m + 2s, 10m), (10m + 1s, 9m + 1s), (61s, 1s), (0s, 10m), (-5m, 10m)] {
    expect wait_of(ringing.snooze(forecast, event - left), event - left) == wait
  }

  for left in [1m, 1ms] { expect ringing.snooze(forecast, event - left) == ringing }
}

test "a snooze for the landing sleeps through a sunrise" {
  forecast = into_dawn()
  now = forecast.sun_events[0].time - 5m
  snoozed = Alarm.ringing(:landing).snooze(forecast, now)
  expect wait_of(snoozed.updated(forecast, none, now + 6m), now) == 10m
}

test "a snooze is cut short and let out again as the forecast moves its sunrise" {
  forecast = into_dawn()
  now = forecast.sun_events[0].time - 15m
  east = globe.longitude(forecast.flight.pose_at(now).position)
  ahead = from_fix(now, east + 4.0, 16.0)
  cut = at_first_light(forecast).snooze(forecast, now).updated(ahead, none, now)
  expect wait_of(cut, now) == ahead.sun_events[0].time - 1m - now
  expect wait_of(cut.updated(forecast, none, now), now) == 10m
}

test "a snooze isn't cut short for the sun that a climb at dusk brings back" {
  dusk = noon + 6h + 11m
  forecast = climbing_from(dusk, 0.0, 0.0, airliner)
  expect forecast.next(:sunrise, dusk) is some(sunrise) and sunrise.time < dusk + 10m
  expect wait_of(at_first_light(into_dawn()).snooze(forecast, dusk), dusk) == 10m
}

test "a snooze that a jump takes back into the night rings at the next jump into daylight" {
  forecast = into_dawn()
  now = forecast.sun_events[0].time + 1m
  snoozed = at_first_light(forecast).snooze(forecast, now)
  expect outline(snoozed.updated(forecast, none, now + 2m)) == "snoozed for the sunrise"
  in_the_dark = snoozed.updated(from_fix(now + 1m, -20.0, 16.0), none, now + 1m)
  expect outline(in_the_dark) == "snoozed for the sunrise"
  expect outline(in_the_dark.updated(forecast, none, now + 2m)) == "ringing for the sunrise"
}

test "a snooze for the sunrise rings if we land in the dark, or jump over a whole day" {
  forecast = into_dawn()
  now = forecast.sun_events[0].time - 15m
  snoozed = at_first_light(forecast).snooze(forecast, now)
  expect after_fix(snoozed, now + 1m, -20.0, -20.0) == "ringing for the sunrise"
  expect after_fix(snoozed, now + 20h, 0.0, 100.0) == "ringing for the sunrise"
}

// The aircraft is fast, so that the forecasts are cheap. Time goes up to 2 hours either way.
test "wherever the log and the clock jump, a snooze rings within 10 minutes of the last jump" (
  jumps: [(i8, u8); 3],
  seat: Seat,
) {
  cruise = Cruise { ..airliner, speed: 5000.0 }
  var now = noon + 17h, forecast = from_fix(now, -1.0, 26.0, cruise)
  var alarm = at_first_light(into_dawn())
  for (minutes, tenths) in jumps {
    alarm = alarm.snooze(forecast, now)
    now += 1m * minutes
    forecast = from_fix(now, F64(tenths) / 10.0, 26.0, cruise)
    alarm = alarm.updated(forecast, seat, now)
  }

  // It doesn't sleep through the landing or the sunrise either.
  alarm = alarm.snooze(forecast, now)
  latest = min(now + 10m, (forecast.next(:sunrise, now)?.time else forecast.flight.arrival) - 1s)
  while alarm is :snoozed(_) and now < latest {
    now += 1s
    alarm = alarm.updated(forecast, seat, now)
  }

  expect outline(alarm) == "ringing for the sunrise"
}
