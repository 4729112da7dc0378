// A Session runs the view with no terminal.
import ./app { Plan }
import ./flight { Altitude, Cruise, airliner }
import ./globe { Latitude, Longitude }
import ./log_lines { line_of, line_on, march }
import ./places { Place }
import ./position_log { PositionLog }
import ./projection { Zoom }
import ./route { Route }
import ./samples { at, london, new_york, place, route_over, seattle, tokyo }
import ./trips { Trip }

const right_key = "\x1b[C"
const left_key = "\x1b[D"
const escape = "\x1b"

fn flying(route: Route, landmarks: [Place], departure: Moment) -> App {
  App.new(Plan { route, landmarks, cruise: airliner, departure })
}

fn red_eye() -> App {
  flying(route_over([new_york, london]), trips.landmarks(), at("2027-01-10T03:00:00Z"))
}

// Flies the equator from 10°E to 50°E, with a live log whose one line is at 20°E.
fn logged_at(time: Moment, landmarks: [Place] = []) -> App {
  var app = flying(route_over([(0.0, 10.0), (0.0, 50.0)]), landmarks, time), log = PositionLog.new()
  log.add(line_of(time, 0.0, 20.0))
  app.follow(log, none, time)
  app
}

// Types the keys, and returns the text on the screen.
fn screen(edit app: App, now: Moment, keys: Str = "", rows: Size = 24) -> Text {
  var session = ui.Session.new((80, rows))
  session.send_keys(keys)
  session
    .render((edit provider) => with ui.View = edit provider { show(edit app, now, :shaded) })
    .text()
}

// Returns the text in the left and the right half of the screen.
fn halves(text: Str) -> (Text, Text) {
  var left = "", right = ""
  for line in text.lines() {
    for column, char in line.char_list() {
      if column < 40 { left.push_char(char) } else { right.push_char(char) }
    }
  }

  (left, right)
}

// Returns the columns in which each row of the screen has a piece of the route.
fn route_columns(text: Str) -> List<List<Int>> {
  text.lines().map(line => {
    var columns = List<Int>()
    for column, char in line.char_list() {
      if char is '⠁'..='⣿' | '●' { columns.push(column) }
    }

    columns
  })
}

// Leaves out the keys, and the right of the line above them, which says how the display knows.
fn without_source(text: Str) -> List<Text> {
  lines = text.lines()
  lines[..22].map(line => "{line}") + [halves(lines[22]).0]
}

// The header and the panels

test "the header counts down to the departure, and then to the landing" {
  departure = at("2027-01-09T12:00:00Z")
  var app = flying(route_over([tokyo, seattle]), [], departure)
  expect screen(edit app, departure - 5m).contains("Departs in 0:05:00")
  expect screen(edit app, app.forecast.flight.arrival - 2h).contains("Lands in 2:00:00")
  expect screen(edit app, app.forecast.flight.arrival).contains("Landed")
  expect screen(edit app, departure).contains("35.5°N 139.8°E  0 m  7,712 km to go")
}

// Two degrees of the equator are 222.4 km, which take 15 min 10 s.
test "the time remaining falls by a second each second, over the date line either way" {
  departure = at("2027-01-09T12:00:00Z")
  east = each(179.0, -179.0)
  var app = flying(route_over([(0.0, east), (0.0, -east)]), [], departure)
  for seconds in 450..460 {
    expect screen(edit app, departure + 1s * seconds).contains("Lands in 0:07:{490 - seconds}")
  }
}

test "each panel has its own side's sunrise and landmarks" {
  departure = at("2027-01-09T18:00:00+09:00")
  landmarks = [place("Attu", 52.0, 173.0), place("Mount Rainier", 46.85, -121.76)]
  var app = flying(route_over([tokyo, (50.0, 175.0), seattle]), landmarks, departure)
  (left, right) = halves(screen(edit app, app.forecast.sun_events[0].time - 7h))
  expect right.contains("Sunrise toward the nose   in 7:00:00")
  expect left.contains("Sunrise on the right      in 7:00:00")
  expect left.contains("No sunset before landing") and right.contains("No sunset before landing")
  expect left.contains("☾ Attu") and not right.contains("Attu")
  expect right.contains("▲ Mount Rainier") and not left.contains("Rainier")
}

// At an equinox the sun rises due east, and sets due west.
test "the screen says where to look for the sunrise, whichever way the aircraft is going" {
  (destination, on_the_left, on_the_right, advised) = each(
    ((0.0, 30.0), "dead ahead", "dead ahead", "dead ahead"),
    ((0.0, -30.0), "behind us", "behind us", "behind us"),
    ((30.0, 0.0), "on the right", "off the wing", "on the right"),
    ((-30.0, 0.0), "off the wing", "on the left", "on the left"),
    ((15.0, 25.0), "on the right", "toward the nose", "on the right"),
    ((-15.0, -25.0), "toward the tail", "on the left", "on the left"),
  )

  departure = at("2027-03-20T05:00:00Z")
  var app = flying(route_over([(0.0, 0.0), destination]), [], departure)
  shown = screen(edit app, departure)
  (left, right) = halves(shown)
  expect left.contains("│ Sunrise {on_the_left} ") and right.contains("│ Sunrise {on_the_right} ")
  expect shown.contains(" min, {advised}.")
}

test "a sunset is behind an aircraft that flies east, and ahead of one that flies west" {
  (east, words) = each((30.0, "behind us"), (-30.0, "dead ahead"))
  departure = at("2027-03-20T17:30:00Z")
  var app = flying(route_over([(0.0, 0.0), (0.0, east)]), [], departure)
  expect screen(edit app, departure).count("│ Sunset {words} ") == 2
}

test "a landmark counts down, is in view, and goes" {
  departure = at("2027-01-09T12:00:00Z")
  route = route_over([(0.0, 0.0), (0.0, 20.0)])
  var app = flying(route, [place("Peak", 1.0, 10.0)], departure)
  (first, last) = (app.forecast.sightings[0].first, app.forecast.sightings[0].last)
  expect screen(edit app, first - 61s).contains("▲ Peak                    in 0:01:01")
  expect screen(edit app, last - 5m).contains("▲ Peak                now, for 5 min")
  expect screen(edit app, last - 5m + 1s).contains("▲ Peak                now, for 4 min")
  expect screen(edit app, last - 5500ms).contains("▲ Peak                  now, for 5 s")
  expect halves(screen(edit app, last + 1s)).0.contains("No landmarks to come")
}

test "landmarks that don't fit are counted" {
  departure = at("2027-01-09T12:00:00Z")
  landmarks = List.filled_by(9, i => place("Peak {i}", 1.0, 5.0 + F64(i)))
  var app = flying(route_over([(0.0, 0.0), (0.0, 20.0)]), landmarks, departure)
  shown = screen(edit app, departure)
  expect shown.contains("Peak 2") and not shown.contains("Peak 3") and shown.contains("and 6 more")
}

test "the advice and both panels pass the sunrise in the same second" {
  var app = red_eye()
  sunrise = app.forecast.sun_events[0].time
  (dark, risen) = (screen(edit app, sunrise - 1s), screen(edit app, sunrise))
  expect dark.contains("Stay awake!") and dark.count("in 0:00:01") == 2
  expect not dark.contains("No sunrise") and not dark.contains("sun on this side")
  expect risen.contains("The sun is rising now") and risen.count("No sunrise before landing") == 2
}

// The sun is 6.7° below level at the peak at the first time, and 5.4° at the second.
test "a landmark is marked as dark until the sun is within 6° of level there" {
  (now, mark) = each((march("04:26"), "☾"), (march("04:31"), "▲"))
  var app = logged_at(now, [place("Peak", 1.0, 20.0)])
  expect halves(screen(edit app, now)).0.contains("│ {mark} Peak ")
}

test "a taller screen gives each panel more rows of text, and then a view above them" {
  (rows, view_rows, text_rows) = each(
    (19, 0, 3),
    (20, 0, 6),
    (29, 0, 6),
    (30, 5, 6),
    (39, 5, 6),
    (40, 7, 7),
    (49, 7, 7),
    (50, 9, 9),
  )

  // There are enough landmarks to fill either panel.
  landmarks = List.filled_by(20, i => place("Peak", F64(i % 2 * 2 - 1), 25.0 + F64(i)))
  var app = logged_at(march("00:00"), landmarks)
  lines = screen(edit app, march("00:00"), rows: rows).lines().map(line => "{line}")
  top = lines.find_where(line => line.count("╭") == 2) else panic("there are no panels")
  text = lines[top + 1 + view_rows..]
  expect text[0].count("│ Sunrise") == 2 and text[1].count("│ No sunset") == 2
  expect text[2..text_rows].all(line => line.count(" Peak ") + line.count(" more ") == 2)
  expect text[text_rows].count("╰") == 2
}

// With a log

test "a live log is followed until its latest line is over 2 minutes old" {
  var app = logged_at(march("00:00"))
  expect screen(edit app, march("00:02")).contains("Following the log")
  expect screen(edit app, march("00:02:01")).contains("Estimated, no position for 3 min")
}

test "a log that keeps to the route over the date line leaves the same line on the map" {
  departure = at("2027-01-09T12:00:00Z")
  var app = flying(route_over([tokyo, (55.0, 170.0), seattle]), [], departure)
  var log = PositionLog.new()
  now = departure + 6h
  by_the_clock = route_columns(screen(edit app, now))
  for minute in 0..=360 {
    log.add(line_on(app.forecast.flight, departure + 1m * minute))
  }

  app.follow(log, none, now)
  expect by_the_clock.sum(columns => columns.size) > 40
  expect route_columns(screen(edit app, now)) == by_the_clock
}

test "a log that begins past the date line is joined to the origin" {
  departure = at("2027-01-09T12:00:00Z")
  var app = flying(route_over([tokyo, seattle]), [], departure), log = PositionLog.new()
  now = departure + 6h
  by_the_clock = route_columns(screen(edit app, now))
  log.add(line_on(app.forecast.flight, now))
  app.follow(log, none, now)
  expect route_columns(screen(edit app, now)) == by_the_clock
}

test "a recorded log shows just what it showed on the day" {
  var live = red_eye(), recorded = red_eye(), log = PositionLog.new()
  (then, today) = (at("2027-01-10T07:00:00Z"), at("2027-06-01T12:00:00Z"))
  log.add(line_on(live.forecast.flight, then))
  live.follow(log, none, then)
  recorded.follow(log, none, today)
  shown = screen(edit recorded, today + 1m)
  expect shown.contains("Following a recorded log")
  expect without_source(shown) == without_source(screen(edit live, then + 1m))
}

// The proofs rely on positions and heights that are checked as the program runs.
test "any position in a log can be shown, even at a pole or opposite the destination" (
  fixes: [(u8, Latitude, Longitude, Altitude); 2],
  zoom: Zoom,
) {
  departure = at("2027-01-10T18:00:00Z")
  var app = App.new(Plan {
    route: route_over([(0.0, 179.0), (0.0, -180.0)]),
    landmarks: [place("Pole", 90.0, 0.0), place("Reef", 1.0, 180.0)],
    cruise: Cruise { speed: 5000.0, altitude: 30_000.0 },
    departure,
  })

  var log = PositionLog.new(app.plan.cruise.speed)
  for (seconds, north, east, altitude) in fixes {
    // It takes a second line to jump there.
    for delay in [0s, 500ms] {
      log.add(line_of(departure + 1s * seconds + delay, north, east, altitude))
    }
  }

  app.zoom = zoom
  app.follow(log, none, departure)
  shown = screen(edit app, departure)
  expect shown.contains(
    if log.latest is some(fix) { words.clock(fix.time) } else { "No position yet" }
  )
  expect (log.latest is none)
    == fixes.all(((_, north, east, altitude)) => (north, east, altitude) == (0.0, 0.0, 0.0))
}

// The keys

test "the key help has every key, in 80 columns" {
  (trip, now) = (Trip.auckland_santiago, at("2027-01-10T03:00:00Z"))
  var app =
    App.new(Plan { route: trip.route(), trip, landmarks: [], cruise: airliner, departure: now })
  expect screen(edit app, now).lines()[23].trim()
    == "q quit  ← → time  + - speed  s sun  l landmark  z zoom  t trip  m seat  w alarm"
}

test "a preview shows just what the display will show at that time" {
  var waiting = red_eye(), previewing = red_eye()
  now = at("2027-01-10T04:00:00Z")
  expect without_source(screen(edit previewing, now, right_key.repeat(24)))
    == without_source(screen(edit waiting, now + 4h))
}

test "the arrows look ahead and back, and Esc returns to the real time" {
  var app = red_eye()
  now = at("2027-01-10T04:00:00Z")
  ahead = screen(edit app, now, "{right_key}{right_key}{right_key}{left_key}")
  expect ahead.contains("04:20 UTC") and ahead.contains("Preview")
  back = screen(edit app, now + 1m, escape)
  expect back.contains("04:01 UTC") and not back.contains("Preview")
}

test "a preview runs at its own pace, and stops at each end of the flight" {
  var app = red_eye()
  now = at("2027-01-10T04:00:00Z")
  expect screen(edit app, now, "++").contains("120×")
  expect screen(edit app, now + 30s, "---").contains("05:00 UTC")
  expect screen(edit app, now + 1h).contains("05:00 UTC")
  expect screen(edit app, now + 1h, left_key.repeat(20) + right_key).contains("03:10 UTC")
  expect screen(edit app, now + 1h, right_key.repeat(99)).contains("Landed")
  expect screen(edit app, now + 1h, left_key).contains("Lands in 0:10:00")
}

test "= speeds up a preview, as + does" {
  var app = logged_at(march("00:00"))
  expect screen(edit app, march("00:00"), "==").contains("Preview at 120×")
  expect screen(edit app, march("00:00"), "-").contains("Preview at 20×")
}

test "a flight that hasn't left, or is long over, can be previewed" {
  var app = red_eye()
  expect screen(edit app, at("2026-01-01T00:00:00Z"), right_key).contains("2027-01-10 03:10 UTC")
  app.return_to_now()
  expect screen(edit app, at("2028-01-01T00:00:00Z"), left_key).contains("Lands in 0:10:00")
}

test "s and l jump to just before the next sunrise and the next landmark" {
  var app = red_eye()
  now = at("2027-01-10T03:00:00Z")
  expect screen(edit app, now, "l").contains("Cape Cod                in 0:00:05")
  expect screen(edit app, now, "l").contains("Mount Washington        in 0:00:05")
  expect screen(edit app, now, "++s").contains("Sunrise toward the nose   in 0:00:05")
  risen = screen(edit app, now + 5s, "s")
  expect risen.contains("The sun is rising now") and risen.contains("No sunrise before landing")
  expect risen.contains("Right window: sun on this side") and not risen.contains("Left window: sun")
}

test "t flies the next invented trip, but never replaces a route of one's own" {
  now = at("2027-01-10T03:00:00Z")
  var own = red_eye()
  expect screen(edit own, now, "t").contains("A → B")

  trip = Trip.auckland_santiago
  var invented =
    App.new(Plan { route: trip.route(), trip, landmarks: [], cruise: airliner, departure: now })
  expect screen(edit invented, now, "t").contains("Tokyo → Seattle")

  // Nor does it leave a flight whose log is being followed.
  invented.follow(PositionLog.new(), none, now)
  expect screen(edit invented, now, "t").contains("Tokyo → Seattle")
}

test "any keys can be pressed at any time, on a screen of any size" (
  size: (u8, u8),
  presses: List<(u8, i16)>,
  look: Look,
) {
  var app = flying(
    route_over([(0.0, 179.0), (1.0, -179.0)]),
    [place("Reef", 1.0, 180.0)],
    at("2027-01-10T18:00:00Z"),
  )
  var session = ui.Session.new((Int(size.0), Int(size.1) / 4))
  for (choice, seconds) in presses.first_items(8) {
    wall = app.forecast.flight.start + 1s * seconds
    frame =
      session.render((edit provider) => with ui.View = edit provider { show(edit app, wall, look) })
    if frame.columns >= 80 and frame.rows >= 24 {
      expect frame.text()
        .contains(if app.seat == :right { "Your right window" } else { "Right window" })
    }

    events = session.active_events()
    if not events.is_empty() { session.send_event(events[choice % events.size]) }
  }
}

test "m steps from no seat to the left, the right and none again" {
  var app = red_eye()
  now = app.forecast.sun_events[0].time
  unseated = screen(edit app, now)
  left = screen(edit app, now, "m")
  expect left.contains("╭ Your left window ─")
    and left.contains("╭ Right window: sun on this side ")
  expect left.contains(
    "The sun is rising now, across the aisle! It's the last sunrise of this flight."
  )
  right = screen(edit app, now, "m")
  expect right.contains("╭ Left window ─")
    and right.contains("╭ Your right window: sun on this side ")
  expect screen(edit app, now, "m") == unseated
}

// The alarm's row

test "a ringing alarm is reversed, so that it stands out with no color" {
  var app = red_eye(), session = ui.Session.new((80, 24))
  now = app.forecast.sun_events[0].time - 1m
  app.set_alarm(now)
  frame =
    session.render((edit provider) => with ui.View = edit provider { show(edit app, now, :shaded) })
  expect ui.highlighted_text(frame)
    .contains("Wake up for the sunrise! Too late to snooze. Any key but space stops it.")
}

test "the screen can be drawn after the alarm's time, before the tick that rings it" {
  var app = red_eye()
  app.set_alarm(app.forecast.flight.start)
  expect screen(edit app, app.forecast.flight.arrival).contains("Alarm in 0 min")
}
