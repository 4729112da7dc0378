import ./flight { Cruise }
import ./samples { at, flight_over, london, new_york, route_over }
import ./sun
import ./window { Side }

fn forecast_over(places: [(F64, F64)], departure: Str) -> Forecast {
  Forecast.new(flight_over(places, departure), [])
}

// Returns the time, and the sunrise that it's for.
fn outline(forecast: Forecast, seat: Seat = none) -> (Moment, Moment?) {
  found = of(forecast, seat, forecast.flight.start)
  (found.time, if found.purpose is :sunrise(night) { night.sunrise } else { none })
}

// The sun goes 15° west an hour and the aircraft 7.9° east, so 6° take 15 min 43 s.
test "along the equator, first light comes when arithmetic says" {
  forecast = forecast_over([(0.0, 0.0), (0.0, 60.0)], "2027-03-20T01:00:00Z")
  sunrise = forecast.sun_events[0].time
  (time, purpose) = outline(forecast, each(none, Side.left, Side.right))
  expect purpose == sunrise and (sunrise - time - 15m - 43s).abs() <= 2s
}

test "it's 45 minutes before a slow dawn, or one whose night never gets dark" {
  forecast = each(
    forecast_over([(0.0, 0.0), (0.0, -90.0)], "2027-03-20T03:00:00Z"),
    forecast_over([(60.0, 0.0), (60.0, 30.0), (60.0, 90.0)], "2027-06-20T19:00:00Z"),
    forecast_over([(64.0, 0.0), (64.0, 30.0), (64.0, 90.0)], "2027-05-20T19:00:00Z"),
  )

  sunrise = forecast.sun_events[forecast.sun_events.size - 1].time
  expect outline(forecast) == (sunrise - 45m, sunrise)
}

test "it's for the landing if there's no sunrise, or only one across the aisle" {
  (departure, seat) =
    each(("2027-01-09T18:30:00-05:00", Side.right), ("2027-01-09T22:00:00-05:00", Side.left))
  forecast = forecast_over([new_york, london], departure)
  expect outline(forecast, seat) == (forecast.flight.arrival - 30m, none)
}

test "it waits for a later sunrise that's on my side" {
  forecast = forecast_over([(0.0, 0.0), (30.0, 60.0), (-40.0, -150.0)], "2027-03-20T00:00:00Z")
  (first, second) = (forecast.sun_events[0], forecast.sun_events[2])
  expect first.side == :right and second.side == :left
  expect outline(forecast, :right).1 == first.time and outline(forecast, :left).1 == second.time
}

test "it's never before the departure, and a tie is for the sunrise" {
  short = [(0.0, 0.0), (0.0, 3.0)]
  dawn = forecast_over(short, "2027-03-20T05:45:00Z")
  expect outline(dawn) == (dawn.flight.start, dawn.sun_events[0].time)
  night = forecast_over(short, "2027-03-20T01:00:00Z")
  expect outline(night) == (night.flight.start, none)
}

// Follows the ticket's words, by watching the sky each second from the start of the flight.
fn watched(flight: Flight, seat: Seat) -> (Moment, Moment?) {
  for_landing = max(flight.arrival - 30m, flight.start)
  var last_dark: Moment? = none, was_up = true, time = flight.start
  while time <= flight.arrival {
    pose = flight.pose_at(time)
    height = sun.elevation(sun.position(time), pose.position) - sun.rising_elevation(pose.altitude)
    side = window.side_facing(pose, sun.position(time))
    is_hidden = (seat, side) == (:left, :right) or (seat, side) == (:right, :left)
    if height > 0.0 and not was_up and not is_hidden {
      for_sunrise = max(max(last_dark else flight.start, time - 45m), flight.start)
      return if for_sunrise <= for_landing { (for_sunrise, time) } else { (for_landing, none) }
    }

    was_up = height > 0.0
    if was_up { last_dark = none } else if height <= -6.0 { last_dark = time }
    time += 1s
  }

  (for_landing, none)
}

// The aircraft is fast, so that a flight is cheap to watch and can overtake the sun.
test "it agrees with watching the sky" (
  norths: [i8; 3],
  turn: i8,
  day: u8,
  minutes: u8,
  seat: Seat,
) {
  (first, second, third) = (F64(norths[0]) * 0.6, F64(norths[1]) * 0.6, F64(norths[2]) * 0.6)
  route = route_over([(first, 0.0), (second, 70.0), (third, 70.5 + F64(turn))])
  departure = at("2027-03-20T02:00:00Z") + 24h * day + 1m * minutes
  flight = Flight.planned(route, departure, Cruise { speed: 4000.0, altitude: 11_000.0 })
  expect outline(Forecast.new(flight, []), seat) == watched(flight, seat)
}
