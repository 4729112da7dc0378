// A Session runs the view with no terminal.
import ./flight { airliner }
import ./samples { at, route_over, seattle, tokyo }

fn screen(edit app: App, now: Moment) -> Text {
  var session = ui.Session.new((80, 24))
  session.render((edit provider) => with ui.View = edit provider { show(edit app, now) }).text()
}

test "the header counts down to the departure, and then to the landing" {
  departure = at("2027-01-09T12:00:00Z")
  var app = App.new(route_over([tokyo, seattle]), departure, airliner)
  expect screen(edit app, departure - 5m).contains("Departs in 0:05:00")
  expect screen(edit app, app.flight.arrival - 2h).contains("Lands in 2:00:00")
  expect screen(edit app, app.flight.arrival).contains("Landed")
  expect screen(edit app, departure).contains("35.5°N 139.8°E  0 m  7,712 km to go")
}
