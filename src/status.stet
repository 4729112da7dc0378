// The lines under the panels: where the aircraft is, and how the display knows.
import extra/term_ui as ui
import extra/tui { Style }
import ./app { App }
import ./flight { Flight }
import ./tracking { Tracking }
import ./words

// A log that's quiet for longer than this is pointed out.
const quiet_limit = 2m

const muted = Style { dim: true }
const notice = Style { color: :yellow }

pub fn show(app: App, wall: Moment) {
  ui.row(gap: 2, () => {
    ui.label(whereabouts(app.forecast.flight, app.shown_time(wall)), width: :fill)
    (text, style) = source(app, wall)
    ui.label(text, style)
  })

  if app.tracking is some(tracking) and warning(tracking) is some(text) {
    ui.label(text, Style { color: :red })
  }
}

fn whereabouts(flight: Flight, now: Moment) -> Text {
  pose = flight.pose_at(now)
  km_left = flight.km_left(now)
  "{words.position(pose.position)}  {words.whole(pose.altitude)} m  {words.whole(km_left)} km to go"
}

fn source(app: App, wall: Moment) -> (Text, Style) {
  if app.preview is some(preview) {
    pace = if preview.pace is :paused { "paused" } else { "at {preview.pace.times}×" }
    return (" Preview {pace}, Esc for now ", Style { ..notice, reverse: true })
  }

  logged = app.tracking
    else return (
      if app.plan.trip is none { "Flying by the clock" } else { "An invented trip" },
      muted,
    )

  fix = logged.log.latest else return ("No position yet, flying by the clock", notice)
  quiet = app.now(wall) - fix.time
  if quiet > quiet_limit {
    return ("Estimated, no position for {words.minutes(quiet)}", notice)
  }

  (if logged.is_live() { "Following the log" } else { "Following a recorded log" }, muted)
}

fn warning(tracking: Tracking) -> Text? {
  if tracking.read_error is some(reason) { return "Can't read the log: {reason}" }
  skipped = try tracking.log.last_skipped
  others = tracking.log.skipped_count - 1
  lines = if others == 0 { "" } else { " and {others} more" }
  "Skipped log line {skipped.line_number}{lines}: {skipped.problem.message}"
}
