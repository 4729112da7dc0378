// The alarm. `now` is always the time on board, and never that of a preview.
import ./daylight
import ./forecast { Forecast }
import ./seat { Seat }
import ./wake_time { Purpose, WakeTime }
import ./words

const snooze_length = 10m

// A snooze that would last until the sunrise or the landing ends this long before it.
const last_call = 1m

// A forecast is only good to a second, and the alarm is only looked at a few times in one.
const too_close = 2s

pub type Alarm = off | set(WakeTime) | ringing(Purpose) | snoozed(Snooze)

pub data Snooze {
  purpose: Purpose,  // what it rang for
  runs_out: Moment,  // when its 10 minutes are up
  time: Moment,      // when it will ring, which may be sooner

  // How things stood at the last update, so that the next one can tell what a jump has passed.
  was_night_over: Bool,
  had_landed: Bool,
}

// Whether the snooze ends within 10 minutes, and before anything that it mustn't sleep through.
spec fn Snooze.is_in_time(self, forecast: Forecast, now: Moment) -> Bool {
  now < @time <= @runs_out <= now + 10m
    and (now >= forecast.flight.arrival or @time < forecast.flight.arrival)
    and every event in forecast.sun_events {
      if @purpose is :sunrise(_) and wake_time.is_mine(event, none, now) { @time < event.time }
    }
}

// Whether it only takes the sunrise or the landing to have come if it has.
spec fn Snooze.is_up_to_date(self, forecast: Forecast, now: Moment) -> Bool {
  @had_landed == (now >= forecast.flight.arrival)
    and (not @was_night_over or daylight.sun_height_from(forecast.flight, now) > 0.0)
}

// Whether 10 more minutes of sleep would miss nothing, with 2 seconds to spare.
spec fn has_time_to_snooze(purpose: Purpose, forecast: Forecast, now: Moment) -> Bool {
  (now + 10m) - now == 10m  // A Moment stops at the year 20237, which no clock or log can give.
    and not (0s < forecast.flight.arrival - now < 10m + 2s)
    and every event in forecast.sun_events {
      not (purpose is :sunrise(_)
        and wake_time.is_mine(event, none, now)
        and event.time - now < 10m + 2s)
    }
}

// Sets the alarm, unless the flight is over.
pub fn start(forecast: Forecast, seat: Seat, now: Moment) -> Alarm {
  claim (result is :off) == (now >= forecast.flight.arrival)
  claim if result is :set(wake) { identical(wake, wake_time.of(forecast, seat, now)) }

  if now >= forecast.flight.arrival { :off } else { aim(forecast, seat, now) }
}

// Returns the alarm once the time, the forecast or the seat has changed.
pub fn Alarm.updated(self, forecast: Forecast, seat: Seat, now: Moment) -> Alarm {
  // Only the passenger sets it, or stops it.
  claim if self is :set(_) | :snoozed(_) { result is not :off } else { identical(result, self) }

  // Its time is never out of date.
  claim if result is :set(wake) { identical(wake, wake_time.of(forecast, seat, now)) }

  // However the forecast or the clock has jumped, it isn't quiet once we've landed, or once the sun
  // is up after the time of its sunrise.
  claim if result is :set(_) { now < forecast.flight.arrival }
  claim if self is :set(before)
      and before.purpose is :sunrise(night)
      and now >= max(night.sunrise, forecast.flight.start)
      and daylight.sun_height_from(forecast.flight, now) > 0.0 {
    result is :ringing(:sunrise(_))
  }

  // A snooze keeps what it's for and is never put off, so it rings once its 10 minutes are up.
  claim if self is :snoozed(before) {
    match result {
      :ringing(purpose) => identical(purpose, before.purpose)
      :snoozed(after) =>
        identical(after.purpose, before.purpose) and now < after.runs_out <= before.runs_out
      else => false
    }
  }

  claim if result is :snoozed(after) {
    self is :snoozed(_) and after.is_in_time(forecast, now) and after.is_up_to_date(forecast, now)
  }

  // Neither first light nor a landing that's half an hour away shortens it.
  claim if self is :snoozed(before)
      and now < min(before.runs_out, forecast.flight.arrival)
      and has_time_to_snooze(before.purpose, forecast, now)
      and (before.purpose is :landing or daylight.sun_height_from(forecast.flight, now) <= 0.0) {
    result is :snoozed(after) and after.time == min(before.runs_out, now + 10m)
  }

  // No jump takes a snooze quietly past the landing, or from the dark to after its sunrise.
  claim if self is :snoozed(before) and not before.had_landed and now >= forecast.flight.arrival {
    result is :ringing(_)
  }

  claim if self is :snoozed(before)
      and not before.was_night_over
      and before.purpose is :sunrise(night)
      and now >= max(night.sunrise, forecast.flight.start)
      and daylight.sun_height_from(forecast.flight, now) > 0.0 {
    result is :ringing(_)
  }

  if self is :snoozed(snooze) { return snooze.updated(forecast, now) }
  :set(wake) = self else return self

  // The forecast says nothing of a sunrise that a jump has taken us past.
  if is_night_over(wake.purpose, forecast, now) { return :ringing(wake.purpose) }

  aim(forecast, seat, now)
}

// Whether the alarm is for a sunrise, and we're in the daylight after it.
fn is_night_over(purpose: Purpose, forecast: Forecast, now: Moment) -> Bool {
  purpose is :sunrise(night) and night.is_over(forecast, now)
}

// While the forecast holds, it rings from the time that it shows until what it's for has come.
pub proof fn rings_in_time(forecast: Forecast, seat: Seat, earlier: Moment, now: Moment) {
  require earlier <= now
  claim if wake_time.of(forecast, seat, earlier) returns wake {
    if Alarm.set(wake).updated(forecast, seat, now) returns alarm {
      if now >= wake.time and not (wake.purpose is :sunrise(night) and now >= night.sunrise) {
        alarm is :ringing(_)
      }
    }
  }
}

fn aim(forecast: Forecast, seat: Seat, now: Moment) -> Alarm {
  wake = wake_time.of(forecast, seat, now)
  if now >= wake.time { :ringing(wake.purpose) } else { :set(wake) }
}

// Returns the alarm once the passenger has asked for a little more sleep.
pub fn Alarm.snooze(self, forecast: Forecast, now: Moment) -> Alarm {
  // Only a ringing alarm is snoozed. It keeps what it's for, and goes on ringing if it's too late.
  claim match (self, result) {
    (:ringing(purpose), :snoozed(snooze)) => identical(snooze.purpose, purpose)
      and snooze.is_in_time(forecast, now)
      and snooze.is_up_to_date(forecast, now)
    else => identical(result, self)
  }

  // I get my 10 minutes whenever they're to be had.
  claim if self is :ringing(purpose) and has_time_to_snooze(purpose, forecast, now) {
    result is :snoozed(snooze) and snooze.time == now + 10m
  }

  :ringing(purpose) = self else return self
  snooze_until(now + snooze_length, purpose, forecast, now)
}

fn Snooze.updated(self, forecast: Forecast, now: Moment) -> Alarm {
  // What had come already doesn't ring it, or there'd be no snoozing after a sunrise or a landing.
  if is_night_over(@purpose, forecast, now) and not @was_night_over { return :ringing(@purpose) }
  if now >= forecast.flight.arrival and not @had_landed { return :ringing(@purpose) }

  // The time on board can be set back by years, as when a recorded log is emptied.
  snooze_until(min(@runs_out, now + snooze_length), @purpose, forecast, now)
}

fn snooze_until(runs_out: Moment, purpose: Purpose, forecast: Forecast, now: Moment) -> Alarm {
  time = match next_deadline(purpose, forecast, now) {
    some(deadline) if deadline - runs_out < too_close => deadline - last_call
    else => runs_out
  }

  if now >= time { return :ringing(purpose) }
  :snoozed(Snooze {
    purpose,
    runs_out,
    time,
    was_night_over: is_night_over(purpose, forecast, now),
    had_landed: now >= forecast.flight.arrival,
  })
}

// Returns the next moment that a snooze mustn't sleep through. The seat has no say in it, since
// that may have changed since the alarm rang.
fn next_deadline(purpose: Purpose, forecast: Forecast, now: Moment) -> Moment? {
  if now >= forecast.flight.arrival { return none }
  sunrise = if purpose is :sunrise(_) {
    wake_time.my_sunrise(forecast.sun_events, none, now)
  } else {
    none
  }

  sunrise else forecast.flight.arrival
}

pub fn Alarm.sentence(self, forecast: Forecast, now: Moment) -> Text? {
  match self {
    :off => none
    :set(wake) => countdown(wake.time - now, wake.purpose)
    :ringing(purpose) if @snooze(forecast, now) is :ringing(_) =>
      "Wake up for the {purpose.noun()}! Too late to snooze. Any key but space stops it."
    :ringing(purpose) => "Wake up for the {purpose.noun()}! Space to snooze, any other key to stop."
    :snoozed(snooze) => "Snoozing. {countdown(snooze.time - now, snooze.purpose)}"
  }
}

fn countdown(left: Duration, purpose: Purpose) -> Text {
  // The screen may be drawn between the alarm's time and the update that rings it.
  "Alarm in {words.minutes(max(left, 0s))}, for the {purpose.noun()}"
}
