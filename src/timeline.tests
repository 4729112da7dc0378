import ./samples { flight_over, london, new_york }

test "the strip shows the night, the sunrise, the day and how far the aircraft has come" {
  forecast = Forecast.new(flight_over([new_york, london], "2027-01-09T22:00:00-05:00"), [])
  var frame = Frame.new((19, 1))

  // Each cell is 20 minutes, and the sun rises about five and a half hours in.
  draw(edit frame, forecast, forecast.flight.start + 70m, :shaded)
  expect frame.text() == "───▸────────────☀░░"
}
