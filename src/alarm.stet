// The alarm. `now` is always the time on board, and never that of a preview.
import ./forecast { Forecast }
import ./seat { Seat }
import ./wake_time { Purpose, WakeTime }
import ./words

pub type Alarm = off | set(WakeTime) | ringing(Purpose)

// Sets the alarm, unless the flight is over.
pub fn start(forecast: Forecast, seat: Seat, now: Moment) -> Alarm {
  if now >= forecast.flight.arrival { :off } else { aim(forecast, seat, now) }
}

// Returns the alarm once the time, the forecast or the seat has changed.
pub fn Alarm.updated(self, forecast: Forecast, seat: Seat, now: Moment) -> Alarm {
  if self is :set(_) { aim(forecast, seat, now) } else { self }
}

fn aim(forecast: Forecast, seat: Seat, now: Moment) -> Alarm {
  wake = wake_time.of(forecast, seat, now)
  if now >= wake.time { :ringing(wake.purpose) } else { :set(wake) }
}

pub fn Alarm.sentence(self, now: Moment) -> Text? {
  match self {
    :off => none
    // The screen may be drawn between the alarm's time and the update that rings it.
    :set(wake) =>
      "Alarm in {words.minutes(max(wake.time - now, 0s))}, for the {wake.purpose.noun()}"
    :ringing(purpose) => "Wake up for the {purpose.noun()}! Press any key."
  }
}
