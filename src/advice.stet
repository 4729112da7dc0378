// The answer to the passenger's question: sleep, or wait for the dawn?
import ./forecast { Forecast }
import ./sun_events { SunEvent }
import ./track { Sample }
import ./words

// A sunrise that's closer than this isn't worth falling asleep before.
const worth_waiting = 45m

pub type Advice = landed | wait_up(SunEvent) | sleep_until(SunEvent) | no_sunrise(is_daylight: Bool)

pub fn at(forecast: Forecast, now: Moment) -> Advice {
  claim (result is :no_sunrise(_))
    == (now < forecast.flight.arrival and forecast.next(:sunrise, now) is none)

  if now >= forecast.flight.arrival { return :landed }
  match forecast.next(:sunrise, now) {
    some(sunrise) if sunrise.time - now <= worth_waiting => :wait_up(sunrise)
    some(sunrise) => :sleep_until(sunrise)
    none => {
      time = forecast.flight.nearest_time(now)
      :no_sunrise(sun_events.is_daylight(Sample { time, pose: forecast.flight.pose_at(time) }))
    }
  }
}

pub fn Advice.sentence(self, now: Moment) -> Text {
  match self {
    :landed => "The flight is over, and so is the forecast."
    :wait_up(sunrise) => "Stay awake! Sunrise is {when_and_where(sunrise, now)}."
    :sleep_until(sunrise) => "There's time to sleep. Sunrise is {when_and_where(sunrise, now)}."
    :no_sunrise(true) => "No sunrise during the rest of this flight. The sun is already up."
    :no_sunrise(false) => "No sunrise during the rest of this flight. Sleep well."
  }
}

fn when_and_where(event: SunEvent, now: Moment) -> Text {
  "in {words.minutes(event.time - now)}, {words.direction(event)}"
}
