import ./flight { Cruise, Flight }
import ./samples { at, flight_over, place, route_over }

// Going north over the open Atlantic at an equinox, so that the sun rises off the right wing.
fn northbound() -> Forecast {
  landmarks = [place("Rock", 8.0, -32.0)]
  Forecast.new(flight_over([(0.0, -30.0), (30.0, -30.0)], "2027-03-20T06:00:00Z"), landmarks)
}

fn seen(forecast: Forecast, side: Side, now: Moment) -> Text {
  var frame = Frame.new((21, 5))
  draw(edit frame, forecast, side, now, :shaded)
  frame.text()
}

fn column_of(symbol: Char, picture: Str) -> Int? {
  try picture.lines().filter_map(line => line.char_list().find(symbol)).first()
}

test "the sun comes up on the horizon of one window, when its countdown ends" {
  forecast = northbound()
  sunrise = forecast.sun_events[0].time
  expect not seen(forecast, :right, sunrise - 1s).contains("☀")
  expect column_of('☀', seen(forecast, :right, sunrise).lines()[2]) == 10
  expect not seen(forecast, :left, sunrise).contains("☀")
}

test "the sun comes up in a low aircraft's window at its own, later sunrise" {
  route = route_over([(0.0, -30.0), (10.0, -30.0)])
  cruise = Cruise { speed: 300.0, altitude: 500.0 }
  forecast = Forecast.new(Flight.planned(route, at("2027-03-20T07:00:00Z"), cruise), [])
  sunrise = forecast.sun_events[0].time
  expect not seen(forecast, :right, sunrise - 1s).contains("☀")
  expect seen(forecast, :right, sunrise).contains("☀")
}

test "from a left window, a landmark drifts from the right of the picture to the left" {
  forecast = northbound()
  sighting = forecast.sightings[0]
  expect column_of('▲', seen(forecast, :left, sighting.first)) == 17
  expect column_of('▲', seen(forecast, :left, sighting.last)) == 3
  expect seen(forecast, :left, sighting.last).contains("Rock")
  expect not seen(forecast, :left, sighting.first - 1s).contains("▲")
  expect not seen(forecast, :right, sighting.first).contains("▲")
}
