import ./flight { Cruise }
import ./globe
import ./samples { at, flight_over, london, new_york, route_over, sundial_hours }
import ./sun
import ./window { Side }

fn forecast_over(places: [(F64, F64)], departure: Str) -> Forecast {
  Forecast.new(flight_over(places, departure), [])
}

// Returns the time, and the sunrise that it's for.
fn outline(forecast: Forecast, seat: Seat = none) -> (Moment, Moment?) {
  found = of(forecast, seat, forecast.flight.start)
  (found.time, if found.purpose is :sunrise(night) { night.sunrise } else { none })
}

// The sun goes 15° west an hour and the aircraft 7.9° east, so 6° take 15 min 43 s.
test "along the equator, first light comes when arithmetic says" {
  forecast = forecast_over([(0.0, 0.0), (0.0, 60.0)], "2027-03-20T01:00:00Z")
  sunrise = forecast.sun_events[0].time
  (time, purpose) = outline(forecast, each(none, Side.left, Side.right))
  expect purpose == sunrise and (sunrise - time - 15m - 43s).abs() <= 2s
}

test "the alarm is 45 minutes before a slow dawn, or one whose night never gets dark" {
  forecast = each(
    forecast_over([(0.0, 0.0), (0.0, -90.0)], "2027-03-20T03:00:00Z"),
    forecast_over([(60.0, 0.0), (60.0, 30.0), (60.0, 90.0)], "2027-06-20T19:00:00Z"),
    forecast_over([(64.0, 0.0), (64.0, 30.0), (64.0, 90.0)], "2027-05-20T19:00:00Z"),
  )

  sunrise = forecast.sun_events[forecast.sun_events.size - 1].time
  expect outline(forecast) == (sunrise - 45m, sunrise)
}

test "the alarm is for the landing if there's no sunrise, or only one across the aisle" {
  (departure, seat) =
    each(("2027-01-09T18:30:00-05:00", Side.right), ("2027-01-09T22:00:00-05:00", Side.left))
  forecast = forecast_over([new_york, london], departure)
  expect outline(forecast, seat) == (forecast.flight.arrival - 30m, none)
}

test "the alarm waits for a later sunrise that's on my side" {
  forecast = forecast_over([(0.0, 0.0), (30.0, 60.0), (-40.0, -150.0)], "2027-03-20T00:00:00Z")
  (first, second) = (forecast.sun_events[0], forecast.sun_events[2])
  expect first.side == :right and second.side == :left
  expect outline(forecast, :right).1 == first.time and outline(forecast, :left).1 == second.time
}

test "the alarm is never before the departure, and a tie is for the sunrise" {
  short = [(0.0, 0.0), (0.0, 3.0)]
  dawn = forecast_over(short, "2027-03-20T05:45:00Z")
  expect outline(dawn) == (dawn.flight.start, dawn.sun_events[0].time)
  night = forecast_over(short, "2027-03-20T01:00:00Z")
  expect outline(night) == (night.flight.start, none)
}

// A slow model of README.md's "The alarm", which watches the sky each second from the start of the
// flight. It returns when the alarm should ring, and the sunrise that it's for.
fn watched(flight: Flight, seat: Seat) -> (Moment, Moment?) {
  for_landing = max(flight.arrival - 30m, flight.start)
  var last_dark: Moment? = none, was_up = true, time = flight.start
  var altitude_before = F64.infinity()
  while time <= flight.arrival {
    pose = flight.pose_at(time)
    height = sun.elevation(sun.position(time), pose.position) - sun.rising_elevation(pose.altitude)
    side = window.side_facing(pose, sun.position(time))
    is_hidden = (seat, side) == (:left, :right) or (seat, side) == (:right, :left)
    is_only_the_climb =
      pose.altitude > altitude_before and sundial_hours(time, pose.position) > 12.0
    if height > 0.0 and not was_up and not is_hidden and not is_only_the_climb {
      for_sunrise = max(max(last_dark else flight.start, time - 45m), flight.start)
      return if for_sunrise <= for_landing { (for_sunrise, time) } else { (for_landing, none) }
    }

    (was_up, altitude_before) = (height > 0.0, pose.altitude)
    if was_up { last_dark = none } else if height <= -6.0 { last_dark = time }
    time += 1s
  }

  (for_landing, none)
}

// The aircraft is fast, so that a flight is cheap to watch and can overtake the sun.
test "the alarm's time agrees with watching the sky" (
  norths: [i8; 3],
  turn: i8,
  day: u8,
  minutes: u8,
  seat: Seat,
) {
  (first, second, third) = (F64(norths[0]) * 0.6, F64(norths[1]) * 0.6, F64(norths[2]) * 0.6)
  route = route_over([(first, 0.0), (second, 70.0), (third, 70.5 + F64(turn))])
  departure = at("2027-03-20T02:00:00Z") + 24h * day + 1m * minutes
  flight = Flight.planned(route, departure, Cruise { speed: 4000.0, altitude: 11_000.0 })
  expect outline(Forecast.new(flight, []), seat) == watched(flight, seat)
}

// Few departures are within minutes of a sunset or a sunrise, so these are chosen to be.
test "the alarm's time agrees with watching the sky on a departure at dusk or at dawn" (
  north: i8,
  toward: (i8, i8),
  day: u8,
  is_dusk: Bool,
  seconds: u8,
  seat: Seat,
) {
  origin = (F64(north) * 0.45, 0.0)
  var departure = at("2027-03-20T12:00:00Z") + 24h * day
  step = if is_dusk { 1m } else { -1m }
  while sun.is_up(sun.position(departure), globe.point(origin.0, 0.0), 0.0) { departure += step }
  route = route_over([origin, (F64(toward.0) * 0.6, F64(toward.1) + 0.5)])
  cruise = Cruise { speed: 2000.0, altitude: 11_000.0 }
  flight = Flight.planned(route, departure + step / 20 * seconds, cruise)
  expect outline(Forecast.new(flight, []), seat) == watched(flight, seat)
}

test "a sunrise in the west is mine if we overtake the sun in level flight" {
  route = route_over([(0.0, 0.0), (0.0, -90.0)])
  cruise = Cruise { speed: 3000.0, altitude: 11_000.0 }
  forecast = Forecast.new(Flight.planned(route, at("2027-03-20T19:30:00Z"), cruise), [])
  expect outline(forecast).1 == forecast.sun_events[0].time
}
