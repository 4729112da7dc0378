import ./samples { flight_over, london, new_york }

fn to_london(departure: Str) -> Forecast {
  Forecast.new(flight_over([new_york, london], departure), [])
}

fn said(forecast: Forecast, now: Moment, seat: Seat = none) -> Text {
  at(forecast, now).sentence(now, seat)
}

test "the advice changes as the sunrise comes and goes" {
  forecast = to_london("2027-01-09T22:00:00-05:00")
  sunrise = forecast.sun_events[0].time
  expect said(forecast, sunrise - 3h - 5m)
    == "There's time to sleep. Sunrise is in 3 h 05 min, on the right."
  expect at(forecast, sunrise - 45m - 1s) is :sleep_until(_)
  expect said(forecast, sunrise - 45m) == "Stay awake! Sunrise is in 45 min, on the right."
  expect said(forecast, sunrise - 1s) == "Stay awake! Sunrise is in 1 min, on the right."
  expect said(forecast, sunrise)
    == "The sun is rising now, on the right! It's the last sunrise of this flight."
  expect said(forecast, sunrise + 20m)
    == "No sunrise during the rest of this flight. The sun is already up."
  expect at(forecast, forecast.flight.arrival) is :landed
}

test "a flight that's dark all the way says so, even in the daylight before it leaves" {
  forecast = to_london("2027-01-09T18:30:00-05:00")
  expect said(forecast, forecast.flight.start - each(6h, 1ms))
    == "No sunrise during this flight. It will be dark when we leave."
  expect said(forecast, forecast.flight.start + each(0s, 6h))
    == "No sunrise during the rest of this flight. Sleep well."
}

test "a sun that's low and setting isn't called a sunrise" {
  forecast = to_london("2027-01-09T14:00:00-05:00")
  expect forecast.sun_events.map(event => event.crossing) == [:sunset]
  expect at(forecast, forecast.sun_events[0].time - 1m) == :no_sunrise(:day)
}

// The sun rises at 12:18 UTC in New York.
test "a sunrise just before the departure isn't announced, then or in the night before it" {
  forecast = to_london("2027-01-09T12:22:00Z")
  expect at(forecast, forecast.flight.start) == :no_sunrise(:day)
  expect said(forecast, forecast.flight.start - each(6h, 1ms))
    == "No sunrise during this flight. The sun will be up when we leave."
}

// The sun sets at 21:46 UTC in New York. The climb lowers the horizon faster than the sun sinks.
test "a flight that leaves just before sunset says that it has no sunrise" {
  forecast = to_london("2027-01-09T21:43:00Z")
  expect forecast.sun_events.map(event => event.crossing) == [:sunset]
  expect said(forecast, forecast.flight.start + 30s)
    == "No sunrise during the rest of this flight. The sun is already up."
}

test "with a seat, the advice says whose side it is, and only keeps that side awake" {
  forecast = to_london("2027-01-09T22:00:00-05:00")
  sunrise = forecast.sun_events[0].time
  (seat, urging, place) =
    each((Side.right, "Stay awake! ", "on your side"), (Side.left, "", "across the aisle"))
  expect said(forecast, sunrise - 2h, seat)
    == "There's time to sleep. Sunrise is in 2 h 00 min, {place}."
  expect said(forecast, sunrise - 45m, seat) == "{urging}Sunrise is in 45 min, {place}."
  expect said(forecast, sunrise, seat)
    == "The sun is rising now, {place}! It's the last sunrise of this flight."
}

test "a sunrise that's dead ahead or behind us is worth staying awake for in either seat" {
  (east, place) = each((30.0, "dead ahead"), (-30.0, "behind us"))
  forecast = Forecast.new(flight_over([(0.0, 0.0), (0.0, east)], "2027-03-20T05:00:00Z"), [])
  expect said(forecast, forecast.sun_events[0].time - 5m, each(Side.all))
    == "Stay awake! Sunrise is in 5 min, {place}."
}
