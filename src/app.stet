// The state of the display. This module knows nothing about the screen.
import ./flight { Cruise, Flight }
import ./route { Route }

pub type App { pub readonly route: Route, pub readonly flight: Flight }

pub fn App.new(take route: Route, departure: Moment, cruise: Cruise) -> App {
  flight = Flight.planned(route, departure, cruise)
  App { route, flight }
}
