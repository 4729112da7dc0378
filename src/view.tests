// A Session runs the view with no terminal.
import ./flight { airliner }
import ./samples { at, place, route_over, seattle, tokyo }

fn screen(edit app: App, now: Moment) -> Text {
  var session = ui.Session.new((80, 24))
  session
    .render((edit provider) => with ui.View = edit provider { show(edit app, now, :shaded) })
    .text()
}

test "the header counts down to the departure, and then to the landing" {
  departure = at("2027-01-09T12:00:00Z")
  var app = App.new(route_over([tokyo, seattle]), [], departure, airliner)
  expect screen(edit app, departure - 5m).contains("Departs in 0:05:00")
  expect screen(edit app, app.forecast.flight.arrival - 2h).contains("Lands in 2:00:00")
  expect screen(edit app, app.forecast.flight.arrival).contains("Landed")
  expect screen(edit app, departure).contains("35.5°N 139.8°E  0 m  7,712 km to go")
}

// Returns the text in the left and the right half of the screen.
fn halves(text: Str) -> (Text, Text) {
  var left = "", right = ""
  for line in text.lines() {
    for column, char in line.char_list() {
      if column < 40 { left.push_char(char) } else { right.push_char(char) }
    }
  }

  (left, right)
}

test "each panel has its own side's sunrise and landmarks" {
  departure = at("2027-01-09T18:00:00+09:00")
  landmarks = [place("Attu", 52.0, 173.0), place("Mount Rainier", 46.85, -121.76)]
  var app = App.new(route_over([tokyo, (50.0, 175.0), seattle]), landmarks, departure, airliner)
  (left, right) = halves(screen(edit app, app.forecast.sun_events[0].time - 7h))
  expect right.contains("Sunrise toward the nose   in 7:00:00")
  expect left.contains("Sunrise on the right      in 7:00:00")
  expect left.contains("No sunset before landing") and right.contains("No sunset before landing")
  expect left.contains("☾ Attu") and not right.contains("Attu")
  expect right.contains("▲ Mount Rainier") and not left.contains("Rainier")
}

test "a landmark counts down, is in view, and goes" {
  departure = at("2027-01-09T12:00:00Z")
  route = route_over([(0.0, 0.0), (0.0, 20.0)])
  var app = App.new(route, [place("Peak", 1.0, 10.0)], departure, airliner)
  (first, last) = (app.forecast.sightings[0].first, app.forecast.sightings[0].last)
  expect screen(edit app, first - 61s).contains("▲ Peak                    in 0:01:01")
  expect screen(edit app, last - 5m).contains("▲ Peak                now, for 5 min")
  expect halves(screen(edit app, last + 1s)).0.contains("No landmarks to come")
}

test "landmarks that don't fit are counted" {
  departure = at("2027-01-09T12:00:00Z")
  landmarks = List.filled_by(9, i => place("Peak {i}", 1.0, 5.0 + F64(i)))
  var app = App.new(route_over([(0.0, 0.0), (0.0, 20.0)]), landmarks, departure, airliner)
  shown = screen(edit app, departure)
  expect shown.contains("Peak 2") and not shown.contains("Peak 3") and shown.contains("and 6 more")
}
