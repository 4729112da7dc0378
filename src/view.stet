// What the screen shows, and what each key does.
import extra/term_ui as ui
import extra/tui { Run, Style }
import ./app { App }
import ./flight { Flight }
import ./light { Look }
import ./map
import ./panel
import ./status
import ./timeline
import ./window { Side }
import ./words

const look_step = 10m

const key_list = [
  ("q", "quit"),
  ("← →", "time"),
  ("+ -", "speed"),
  ("s", "sun"),
  ("l", "landmark"),
  ("z", "zoom"),
  ("t", "trip"),
  ("m", "seat"),
  ("w", "alarm"),
]

const bold = Style { bold: true }

// Reversing stands out on a terminal with no color too.
const alerting = Style { color: :yellow, bold: true, reverse: true }

// This runs again after every key or timer, so the state changes only inside a handler. `wall` is
// the time on the computer's clock.
pub fn show(edit app: App, wall: Moment, look: Look) {
  // The timer also makes the view run again.
  if ui.every("tick", if app.pace().times > 1 { 100ms } else { 250ms }) { app.update_alarm(wall) }
  handle_keys(edit app, wall)

  ui.with_size((_, rows) => display(app, wall, panel.layout(rows), look))
}

fn display(app: App, wall: Moment, panel_rows: panel.Layout, look: Look) {
  now = app.shown_time(wall)
  header(app, now)
  scene = map.Scene {
    route: app.plan.route,
    trail: app.trail(),
    forecast: app.forecast,
    now,
    zoom: app.zoom,
  }

  ui.canvas((edit frame) => map.draw(edit frame, scene, look))
  advice = app.advice_at(now).sentence(now, app.seat, is_ringing: app.alarm is :ringing(_))
  ui.label(advice, bold, align: :center)
  alarm_row(app, wall)
  timeline.show(app.forecast, now, look)
  ui.row(
    () => for side in Side.all {
      panel.show(app.forecast, side, app.seat, now, panel_rows, look)
    }
  )
  status.show(app, wall)
  key_help(app)
}

fn handle_keys(edit app: App, wall: Moment) {
  // Someone who's half asleep may hit any key, so it does nothing but snooze or stop the alarm.
  ui.intercept_keys(event => {
    if app.alarm is not :ringing(_) { return false }
    match event {
      :key(:char('q'), :plain) => return false
      :key(:char(' '), :plain) => app.snooze_alarm(wall)
      :key(_, _) => app.turn_alarm_off()
      else => return false
    }

    true
  })

  if ui.is_pressed(:left) { app.look_by(-look_step, wall) }
  if ui.is_pressed(:right) { app.look_by(look_step, wall) }
  if ui.is_pressed(:char('s')) { app.look_at_next_sun(wall) }
  if ui.is_pressed(:char('l')) { app.look_at_next_landmark(wall) }
  if ui.is_pressed(:char('+')) or ui.is_pressed(:char('=')) {
    app.set_pace(app.pace().faster, wall)
  }

  if ui.is_pressed(:char('-')) { app.set_pace(app.pace().slower, wall) }
  if ui.is_pressed(:escape) { app.return_to_now() }
  if ui.is_pressed(:char('z')) { app.zoom = app.zoom.next }
  if app.can_change_trip() and ui.is_pressed(:char('t')) { app.next_trip(wall) }
  if ui.is_pressed(:char('m')) { app.change_seat(wall) }
  if ui.is_pressed(:char('w')) {
    if app.alarm is :off { app.set_alarm(wall) } else { app.turn_alarm_off() }
  }

  if ui.is_pressed(:char('q')) { ui.quit() }
}

fn alarm_row(app: App, wall: Moment) {
  sentence = app.alarm.sentence(app.forecast, app.now(wall)) else return
  ui.label(sentence, if app.alarm is :ringing(_) { alerting } else { bold }, align: :center)
}

// The library's own help would list the arrows as "left" and "right", which here mean the windows.
fn key_help(app: App) {
  var runs = List<Run>()
  for (keys, action) in key_list {
    if keys == "t" and not app.can_change_trip() { continue }
    if not runs.is_empty() { runs.push(Run { text: "  " }) }
    runs.push(Run { text: keys, style: bold })
    runs.push(Run { text: " {action}", style: Style { dim: true } })
  }

  ui.styled_text(runs, wraps: false)
}

fn header(app: App, now: Moment) {
  route = app.plan.route
  ui.row(gap: 2, () => {
    ui.label("{route.origin().name} → {route.destination().name}", bold, width: :fill)
    ui.label(words.date_and_time(now))
    ui.label(departure_or_landing(app.forecast.flight, now), bold)
  })
}

fn departure_or_landing(flight: Flight, now: Moment) -> Text {
  if now >= flight.arrival { return "Landed" }
  if now < flight.start { return "Departs in {words.countdown(flight.start - now)}" }
  "Lands in {words.countdown(flight.time_left(now))}"
}
