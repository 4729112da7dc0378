// A strip that runs from the start of the forecast to the landing, in the light that the aircraft
// will be in at each moment.
import extra/term_ui as ui
import extra/tui { Frame, Style }
import ./daylight
import ./flight { Flight }
import ./forecast { Forecast }
import ./light { Look, white }
import ./picture { Picture, Pixel }
import ./words

pub fn show(forecast: Forecast, now: Moment, look: Look) {
  ui.row(height: :fixed(1), gap: 1, () => {
    ui.label(words.clock(forecast.flight.start), Style { dim: true })
    ui.canvas((edit frame) => draw(edit frame, forecast, now, look))
    ui.label(words.clock(forecast.flight.arrival), Style { dim: true })
  })
}

fn draw(edit frame: Frame, forecast: Forecast, now: Moment, look: Look) {
  flight = forecast.flight
  var picture = Picture.new(frame.columns, frame.rows, (across, _) => {
    time =
      flight.start + (flight.arrival - flight.start) * (across * 1000.0).to_int_clamped() / 1000
    height = daylight.sun_height_from(flight, time)
    Pixel { color: light.sea.at(height), shade: if height > 0.0 { '░' } else { '─' } }
  })

  _ = picture.mark(position_of(flight, now), "▸", white, is_reversed: true)
  for event in forecast.sun_events {
    symbol = if event.crossing is :sunrise { "☀" } else { "☾" }
    _ = picture.mark(position_of(flight, event.time), symbol, white)
  }

  picture.draw(edit frame, look)
}

fn position_of(flight: Flight, time: Moment) -> (F64, F64) {
  (if time >= flight.arrival { 1.0 } else { flight.km_flown(time) / flight.length_km }, 0.5)
}
