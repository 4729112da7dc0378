// The state of the display, and what the passenger can do to it. This module knows nothing about
// the screen. `wall` is always the time on the computer's clock.
import ./flight { Cruise, Flight }
import ./forecast { Forecast }
import ./places { Place }
import ./preview { Pace, Preview }
import ./projection { Zoom }
import ./route { Route }
import ./trips { Trip }

// A jump to an event stops this long before it, so that it can be watched.
const lead_time = 5s

// `trip` is the invented trip that the route belongs to, if it does.
pub data Plan { route: Route, trip: Trip? = none, landmarks: List<Place>, cruise: Cruise }

// The state is copied for every event, so its large parts are Frozen.
pub type App {
  pub readonly plan: Frozen<Plan>,
  pub readonly forecast: Frozen<Forecast>,
  pub readonly preview: Preview? = none,
  pub zoom: Zoom = :route,
}

pub fn App.new(take plan: Plan, departure: Moment) -> App {
  forecast = Forecast.new(Flight.planned(plan.route, departure, plan.cruise), plan.landmarks)
  App { plan: Frozen.of(plan), forecast: Frozen.of(forecast) }
}

// Returns the moment that the screen describes.
pub fn App.shown_time(self, wall: Moment) -> Moment {
  if @preview is some(preview) { preview.time_at(@forecast.flight, wall) } else { wall }
}

pub fn App.pace(self) -> Pace { @preview?.pace else :real }

pub fn App.set_pace(edit self, pace: Pace, wall: Moment) {
  @preview = Preview { time: @shown_time(wall), since: wall, pace }
}

pub fn App.look_by(edit self, step: Duration, wall: Moment) {
  time = @forecast.flight.nearest_time(@shown_time(wall)) + step
  @preview = Preview { time, since: wall, pace: @pace() }
}

pub fn App.look_at_next_sun(edit self, wall: Moment) {
  @look_at_next(@forecast.sun_events.map(event => event.time), wall)
}

pub fn App.look_at_next_landmark(edit self, wall: Moment) {
  @look_at_next(@forecast.sightings.map(sighting => sighting.first), wall)
}

fn App.look_at_next(edit self, times: [Moment], wall: Moment) {
  shown = @forecast.flight.nearest_time(@shown_time(wall))
  next = times.filter(time => time - lead_time > shown).min() else return

  // A faster pace would rush past the event.
  @preview = Preview { time: next - lead_time, since: wall, pace: :real }
}

pub fn App.return_to_now(edit self) { @preview = none }

// Takes off on the next of the invented trips.
pub fn App.next_trip(edit self, wall: Moment) {
  current = @plan.trip else return
  trip = Trip.all[(Int(current) + 1) % Trip.all.size]
  plan = Plan { route: trip.route(), trip, landmarks: @plan.landmarks, cruise: @plan.cruise }
  self = App { ..App.new(plan, wall), zoom: @zoom }
}
