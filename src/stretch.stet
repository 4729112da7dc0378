// Which parts of the whole route a stretch of the log may have been flown along.
import ./doubt
import ./globe { Point, distance_km }
import ./ground_speed { Step }
import ./legs { Legs, Pass, nearest_km }

// This is longer than most holding patterns, or a departure the wrong way. So a move this long
// shows which leg the aircraft is on, and which way it's going.
pub const shortest_km = 50.0

// Where the route turns back, a stretch's ends don't show the way to the turn and back again. Each
// half of that is shorter than a stretch, or it would have been one.
const km_hidden_by_turn = 2.0 * shortest_km

pub type Stretch {
  first: Point,
  last: Point,
  km_apart: F64,
  likeliest_km: F64,  // how much of the route lies between those two
  longest_km: F64,
}

// Returns the stretch from `first` to the end of a step that could have been `reach_km` long, or
// none if that's too short to be one.
pub fn between(first: Point, step: Step, reach_km: F64) -> Stretch? {
  km_apart = distance_km(first, step.to.position)
  if km_apart < shortest_km { return none }
  Stretch {
    first,
    last: step.to.position,
    km_apart,
    likeliest_km: km_apart + step.km_of_turning(),

    // The route may have turned back within the stretch, or in a silence before its last fix.
    longest_km: max(km_apart + km_hidden_by_turn, reach_km),
  }
}

// A part of the route that runs the same way as a stretch. `km_aside` is at whichever end of the
// stretch is further from it.
pub data Fit { end: Pass, km_aside: F64, doubt: F64 }

// Returns the fits in order, of which there may be none. With them comes how near the stretch is to
// the route, whichever way that runs.
pub fn Stretch.fits(self, legs: Legs) -> (List<Fit>, F64) {
  (starts, ends) = (legs.passes(@first), legs.passes(@last))
  (ends.filter_map(end => @fit(starts, end)), max(nearest_km(starts), nearest_km(ends)))
}

fn Stretch.fit(self, starts: [Pass], end: Pass) -> Fit? {
  km = @likeliest_km
  earliest = starts.partition_point(start => start.km_along < end.km_along - @longest_km)

  // A start that's well past the end would have the route run against the stretch.
  latest = starts.partition_point(start => start.km_along <= end.km_along + @km_apart / 2.0)
  start = try starts[earliest..latest].min_by(each => each.km_aside + doubt.for_move(each, end, km))
  Fit { end, km_aside: max(start.km_aside, end.km_aside), doubt: doubt.for_move(start, end, km) }
}
