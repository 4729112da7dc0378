// The state of the display. This module knows nothing about the screen.
import ./flight { Cruise, Flight }
import ./forecast { Forecast }
import ./places { Place }
import ./projection { Zoom }
import ./route { Route }

// The state is copied for every event, so its large parts are Frozen.
pub type App {
  pub readonly route: Frozen<Route>,
  pub readonly forecast: Frozen<Forecast>,
  pub zoom: Zoom = :route,
}

pub fn App.new(take route: Route, landmarks: [Place], departure: Moment, cruise: Cruise) -> App {
  forecast = Forecast.new(Flight.planned(route, departure, cruise), landmarks)
  App { route: Frozen.of(route), forecast: Frozen.of(forecast) }
}
