// Which leg we're on, while that's in question.
//
// Where the log begins or resumes, the guesses may all be on the wrong leg. So each stretch that's
// flown from then on is compared with the whole route, until one of them settles it.
import ./doubt
import ./globe { Point }
import ./ground_speed { Step }
import ./legs { Legs, leeway_km }
import ./stretch { Fit, Stretch }

// An aircraft that's this near a leg is following it.
const on_leg_km = 5.0

// When the log follows two legs at once, the less likely one is doubted this much until they part.
const tie_break = 0.5

// While the aircraft flew a stretch one way, it may have been taken to be flying it the other way.
const km_if_wrong_way = 2.0 * stretch.shortest_km

// An aircraft that has turned back isn't holding, and may be well to the side of the leg that leads
// its way. So it gets this in place of the usual leeway.
const leeway_once_turned_back_km = 100.0

// This keeps a route with thousands of legs quick. The guesses stand once this many have been
// searched in vain.
const most_legs_searched = 500_000

pub type Cause =
  | takeoff             // The log begins at the origin.
  | gap(reach_km: F64)  // The aircraft may have flown this far unseen.
  | appearance          // The log begins on the way, or jumps.
  | turning_back        // The aircraft has gone too far back to be holding.

// Whether the aircraft can be this far along the route from where the guesses have it.
fn Cause.allows(self, km_skipped: F64) -> Bool {
  match self {
    :takeoff => km_skipped <= km_if_wrong_way
    :gap(reach_km) => km_skipped <= reach_km + km_if_wrong_way
    :appearance | :turning_back => true
  }
}

// Returns how much further from the log a leg may be than the nearest one.
fn Cause.leeway_km(self) -> F64 {
  if self is :turning_back { leeway_once_turned_back_km } else { leeway_km }
}

pub type Question {
  pub cause: Cause,
  positions: List<Point>,  // since it arose, each of which begins a stretch in its turn
  tries: Size = 0,         // stretches that haven't settled it
}

pub fn Question.new(cause: Cause, position: Point) -> Question {
  Question { cause, positions: [position] }
}

pub fn Question.add(edit self, position: Point) { @positions.push(position) }

// Returns the next stretch to try, once a step has taken the aircraft far enough for one.
pub fn Question.next_stretch(self, step: Step, reach_km: F64) -> Stretch? {
  stretch.between(@positions[@tries], step, reach_km)
}

// Returns the parts of the route that fit about as well as any does, in order. The guesses have the
// aircraft `km_along` the route at the stretch's end.
pub fn Question.best_fits(self, flown: Stretch, legs: Legs, km_along: F64) -> List<Fit> {
  (all_fits, km_to_route) = flown.fits(legs)

  // If there was no time to get to a leg, the log has to be on it from the start, and not drift
  // there.
  var fits = all_fits.filter(fit => {
    @cause.allows(km_skipped(fit, km_along)) or (@tries == 0 and fit.km_aside <= on_leg_km)
  })

  // A stretch that runs against a much nearer leg may be part of a hold on that leg.
  best_km = fits.map(fit => fit.km_aside).min() else return []
  if best_km - km_to_route > @cause.leeway_km() { return [] }
  fits.retain(fit => fit.km_aside <= 2.0 * best_km + on_leg_km)

  // The one that's nearest to where we were taken to be is the likeliest.
  least_km = fits.map(fit => km_skipped(fit, km_along)).min() else panic("the best one is kept")
  for edit fit in fits {
    km = km_skipped(fit, km_along)
    for_skip = doubt.per_km_skipped * (km - least_km)
    is_tie = best_km <= on_leg_km and @cause.allows(km)
    fit.doubt += if is_tie { min(for_skip, tie_break) } else { for_skip }
  }

  fits
}

fn km_skipped(fit: Fit, km_along: F64) -> F64 { (fit.end.km_along - km_along).abs() }

// Whether to try no more stretches, once one has had these fits.
pub fn Question.is_closed_by(self, fits: [Fit], legs: Legs) -> Bool {
  is_decisive(fits) or @tries > most_legs_searched / legs.count()
}

pub fn Question.skip_stretch(edit self) { @tries += 1 }

// Whether the stretch has followed a leg, or else only one part of the route fits it. Fits that end
// within a stretch of each other are the same part.
fn is_decisive(fits: [Fit]) -> Bool {
  first = fits.first() else return false
  fits.any(fit => fit.km_aside <= on_leg_km)
    or fits.all(fit => fit.end.km_along - first.end.km_along <= stretch.shortest_km)
}
