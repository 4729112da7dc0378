// What the screen shows, and what each key does.
import extra/term_ui as ui
import extra/tui { Style }
import ./advice
import ./app { App }
import ./flight { Flight }
import ./light { Look }
import ./map
import ./panel
import ./window { Side }
import ./words

const redraw_interval = 250ms
const panel_rows = 6

// This runs again after every key or timer, so the state changes only inside a handler.
pub fn show(edit app: App, now: Moment, look: Look) {
  // The timer's only job is to make the view run again.
  _ = ui.every("redraw", redraw_interval)

  header(app, now)
  ui.canvas((edit frame) => {
    map.draw(
      edit frame,
      map.Scene { route: app.route, forecast: app.forecast, now, zoom: app.zoom },
      look,
    )
  })

  ui.label(advice.at(app.forecast, now).sentence(now), Style { bold: true }, align: :center)
  ui.row(() => for side in Side.all { panel.show(app.forecast, side, now, panel_rows) })
  status_line(app.forecast.flight, now)
  if ui.is_pressed(:char('z'), help: "zoom") { app.zoom = app.zoom.next }
  if ui.is_pressed(:char('q'), help: "quit") { ui.quit() }
  ui.key_help()
}

fn header(app: App, now: Moment) {
  bold = Style { bold: true }
  ui.row(gap: 2, () => {
    ui.label("{app.route.origin().name} → {app.route.destination().name}", bold, width: :fill)
    ui.label(words.date_and_time(now))
    ui.label(progress(app.forecast.flight, now), bold)
  })
}

fn progress(flight: Flight, now: Moment) -> Text {
  if now >= flight.arrival { return "Landed" }
  if now < flight.start { return "Departs in {words.countdown(flight.start - now)}" }
  "Lands in {words.countdown(flight.time_left(now))}"
}

fn status_line(flight: Flight, now: Moment) {
  pose = flight.pose_at(now)
  km_left = flight.length_km - flight.km_flown(now)
  ui.label(
    "{words.position(pose.position)}  {words.whole(pose.altitude)} m  {words.whole(km_left)} km to go"
  )
}
