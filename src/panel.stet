// The panel for one side of the aircraft, with its countdowns.
import extra/term_ui as ui
import extra/tui { Style }
import ./daylight
import ./forecast { Forecast }
import ./light { Look }
import ./outlook
import ./seat { Seat }
import ./sightings { Sighting }
import ./sun
import ./sun_events { Crossing }
import ./window { Side }
import ./words

// The ground is too dark to make out once the sun is this many degrees up, as at the end of dusk.
const dark_elevation = -6.0

const muted = Style { dim: true }

// `detail` is at the right edge, and is never cut short to make room for `title`.
data Line { title: Text, detail: Text = "", style: Style = Style {} }

// How the rows inside the border are shared.
pub data Layout { picture_rows: Size, text_rows: Size }

// A short screen has no room for the view from the window.
pub table layout(screen_rows: Size) -> Layout {
  0..=19  => Layout { picture_rows: 0, text_rows: 3 }
  20..=29 => Layout { picture_rows: 0, text_rows: 6 }
  30..=39 => Layout { picture_rows: 5, text_rows: 6 }
  40..=49 => Layout { picture_rows: 7, text_rows: 7 }
  else    => Layout { picture_rows: 9, text_rows: 9 }
}

pub fn show(forecast: Forecast, side: Side, seat: Seat, now: Moment, rows: Layout, look: Look) {
  height = rows.picture_rows + rows.text_rows + 2
  ui.panel(
    heading(forecast, side, seat, now),
    width: :fill,
    height: :fixed(height),
    padding: (1, 0),
    () => {
      ui.canvas(
        height: :fixed(rows.picture_rows),
        (edit frame) => outlook.draw(edit frame, forecast, side, now, look),
      )
      for line in lines(forecast, side, now, rows.text_rows) {
        ui.row(gap: 1, () => {
          ui.label(line.title, line.style, width: :fill)
          if not line.detail.is_empty() { ui.label(line.detail, line.style) }
        })
      }
    },
  )
}

fn heading(forecast: Forecast, side: Side, seat: Seat, now: Moment) -> Text {
  title: Text = if seat == side { "Your {side.name} window" } else { side.title }
  is_sunny = daylight.is_sun_up(forecast.flight, now)
    and window.side_facing(forecast.flight.pose_at(now), sun.position(now)) == side
  if is_sunny { "{title}: sun on this side" } else { title }
}

fn lines(forecast: Forecast, side: Side, now: Moment, rows: Size) -> List<Line> {
  sun_lines = Crossing.all.map(crossing => sun_line(forecast, crossing, side, now))
  sun_lines + landmark_lines(forecast.promised(side, now), now, max(rows - sun_lines.size, 1))
}

fn sun_line(forecast: Forecast, crossing: Crossing, side: Side, now: Moment) -> Line {
  event = forecast.next(crossing, now)
    else return Line { title: "No {crossing.name} before landing", style: muted }

  detail = "in {words.countdown(event.time - now)}"
  if event.side != side {
    return Line {
      title: "{crossing.title} {words.direction(event.side, event.bearing)}",
      detail,
      style: muted,
    }
  }

  title = "{crossing.title} {words.part_of_window(event.bearing)}"
  Line { title, detail, style: Style { color: :yellow, bold: true } }
}

fn landmark_lines(promised: [Sighting], now: Moment, rows: Int) -> List<Line> {
  require rows >= 1

  if promised.is_empty() {
    return [Line { title: "No landmarks to come", style: muted }]
  }

  if promised.size <= rows or rows == 1 {
    return promised.first_items(rows).map(sighting => landmark_line(sighting, now))
  }

  shown = promised[..rows - 1].map(sighting => landmark_line(sighting, now))
  shown + [Line { title: "and {promised.size - shown.size} more", style: muted }]
}

fn landmark_line(sighting: Sighting, now: Moment) -> Line {
  sunlight = sun.elevation(sun.position(max(now, sighting.first)), sighting.landmark.point)
  title = "{if sunlight < dark_elevation { "☾" } else { "▲" }} {sighting.landmark.name}"
  if now < sighting.first {
    return Line { title, detail: "in {words.countdown(sighting.first - now)}" }
  }

  detail = "now, for {words.at_least(sighting.last - now)}"
  Line { title, detail, style: Style { color: :green, bold: true } }
}
