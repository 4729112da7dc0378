// Which part of the whole route a stretch of the log was flown along.
import ./doubt
import ./globe { Point, distance_km }
import ./legs { Legs, Pass, leeway_km, nearest_km }

// This is longer than most holding patterns, or a departure the wrong way. So a move this long
// shows which leg the aircraft is on, and which way it's going.
pub const shortest_km = 50.0

// Where the route turns back, a stretch's ends don't show the way to the turn and back again. Each
// half of that is shorter than a stretch, or it would have been one.
pub const km_hidden_by_turn = 2.0 * shortest_km

// While the aircraft flew a stretch one way, it may have been taken to be flying it the other way.
const km_if_wrong_way = 2.0 * shortest_km

// An aircraft that has turned back isn't holding, and may be well to the side of the leg that leads
// its way. So it gets this in place of the usual leeway.
const leeway_once_turned_back_km = 100.0

// An aircraft that's this near a leg is following it.
const on_leg_km = 5.0

// When the log follows two legs at once, the less likely one is doubted this much until they part.
const tie_break = 0.5

pub data Stretch {
  first: Point,
  last: Point,
  likeliest_km: F64,  // how much of the route lies between those two
  longest_km: F64,
  expected_at_km: F64,    // where on the route the aircraft was taken to be at the end
  km_unseen: F64,         // how far from there it may have got
  has_turned_back: Bool,  // for too long to be holding
  is_first: Bool,         // since the log began or resumed
}

// `km_aside` is at whichever end of the stretch is further from the route.
pub data Fit { end: Pass, km_aside: F64, doubt: F64 }

// Returns the parts of the route that fit about as well as any does, in order. None of them runs
// against the stretch, so there may be none.
pub fn Stretch.best_fits(self, legs: Legs) -> List<Fit> {
  (starts, ends) = (legs.passes(@first), legs.passes(@last))

  // If there was no time to get to a leg, the log has to be on it from the start, and not drift
  // there.
  var fits = ends
    .filter_map(end => @fit(starts, end))
    .filter(fit => @is_in_reach(fit) or (@is_first and fit.km_aside <= on_leg_km))

  // A stretch that runs against a much nearer leg may be part of a hold on that leg.
  best_km = fits.map(fit => fit.km_aside).min() else return []
  km_further = best_km - max(nearest_km(starts), nearest_km(ends))
  if km_further > (if @has_turned_back { leeway_once_turned_back_km } else { leeway_km }) {
    return []
  }

  fits.retain(fit => fit.km_aside <= 2.0 * best_km + on_leg_km)

  // The one that's nearest to where we were taken to be is the likeliest.
  least_km = fits.map(fit => @km_skipped(fit)).min() else panic("the best one is kept")
  for edit fit in fits {
    for_skip = doubt.per_km_skipped * (@km_skipped(fit) - least_km)
    is_tie = best_km <= on_leg_km and @is_in_reach(fit)
    fit.doubt += if is_tie { min(for_skip, tie_break) } else { for_skip }
  }

  fits
}

fn Stretch.fit(self, starts: [Pass], end: Pass) -> Fit? {
  (km, km_apart) = (@likeliest_km, distance_km(@first, @last))
  earliest = starts.partition_point(start => start.km_along < end.km_along - @longest_km)
  latest = starts.partition_point(start => start.km_along <= end.km_along + km_apart / 2.0)
  start = try starts[earliest..latest].min_by(each => each.km_aside + doubt.for_move(each, end, km))
  Fit { end, km_aside: max(start.km_aside, end.km_aside), doubt: doubt.for_move(start, end, km) }
}

fn Stretch.km_skipped(self, fit: Fit) -> F64 { (fit.end.km_along - @expected_at_km).abs() }

fn Stretch.is_in_reach(self, fit: Fit) -> Bool { @km_skipped(fit) <= @km_unseen + km_if_wrong_way }

// Whether the stretch has followed a leg, or else only one part of the route fits it.
pub fn is_decisive(fits: [Fit]) -> Bool {
  first = fits.first() else return false
  fits.any(fit => fit.km_aside <= on_leg_km)
    or fits.all(fit => fit.end.km_along - first.end.km_along <= shortest_km)
}
