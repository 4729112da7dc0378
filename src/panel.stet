// The panel for one side of the aircraft, with its countdowns.
import extra/term_ui as ui
import extra/tui { Style }
import ./forecast { Forecast }
import ./sightings { Sighting }
import ./sun
import ./sun_events { Crossing }
import ./window { Side }
import ./words

// The ground is too dark to make out once the sun is this many degrees up, as at the end of dusk.
const dark_elevation = -6.0

const muted = Style { dim: true }

// `detail` is at the right edge, and is never cut short to make room for `title`.
data Line { title: Text, detail: Text = "", style: Style = Style {} }

// `rows` is the number of lines inside the border.
pub fn show(forecast: Forecast, side: Side, now: Moment, rows: Size) {
  ui.panel(side.title, width: :fill, height: :fixed(rows + 2), padding: (1, 0), () => {
    for line in lines(forecast, side, now, rows) {
      ui.row(gap: 1, () => {
        ui.label(line.title, line.style, width: :fill)
        if not line.detail.is_empty() { ui.label(line.detail, line.style) }
      })
    }
  })
}

fn lines(forecast: Forecast, side: Side, now: Moment, rows: Size) -> List<Line> {
  sun_lines = Crossing.all.map(crossing => sun_line(forecast, crossing, side, now))
  sun_lines + landmark_lines(forecast.promised(side, now), now, max(rows - sun_lines.size, 1))
}

fn sun_line(forecast: Forecast, crossing: Crossing, side: Side, now: Moment) -> Line {
  event = forecast.next(crossing, now)
    else return Line { title: "No {crossing.name} before landing", style: muted }

  detail = "in {words.countdown(event.time - now)}"
  if event.side != side {
    return Line { title: "{crossing.title} {words.direction(event)}", detail, style: muted }
  }

  title = "{crossing.title} {words.part_of_window(event.bearing)}"
  Line { title, detail, style: Style { color: :yellow, bold: true } }
}

fn landmark_lines(promised: [Sighting], now: Moment, rows: Int) -> List<Line> {
  require rows >= 1

  if promised.is_empty() {
    return [Line { title: "No landmarks to come", style: muted }]
  }

  if promised.size <= rows or rows == 1 {
    return promised.first_items(rows).map(sighting => landmark_line(sighting, now))
  }

  shown = promised[..rows - 1].map(sighting => landmark_line(sighting, now))
  shown + [Line { title: "and {promised.size - shown.size} more", style: muted }]
}

fn landmark_line(sighting: Sighting, now: Moment) -> Line {
  sunlight = sun.elevation(sun.position(max(now, sighting.first)), sighting.landmark.point)
  title = "{if sunlight < dark_elevation { "☾" } else { "▲" }} {sighting.landmark.name}"
  if now < sighting.first {
    return Line { title, detail: "in {words.countdown(sighting.first - now)}" }
  }

  detail = "now, for {words.minutes(sighting.last - now)}"
  Line { title, detail, style: Style { color: :green, bold: true } }
}
