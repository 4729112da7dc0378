// The state of the display. This module knows nothing about the screen.
import ./route { Route }

pub type App { pub readonly route: Route }

pub fn App.new(take route: Route) -> App { App { route } }
