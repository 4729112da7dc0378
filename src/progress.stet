// How far along its route a logged aircraft has got.
//
// A position alone can't say that where the route doubles back. So this follows the log from fix to
// fix, and keeps a few guesses, each of which goes on from an earlier one. Where the log begins or
// resumes, the guesses may all be on the wrong leg, and the next stretch that's flown settles it.
import ./flight { Cruise }
import ./globe { Point, distance_km }
import ./guesses { Guesses }
import ./legs { Legs, Pass, leeway_km, nearest_km }
import ./pace { Step }
import ./position_log { Fix, PositionLog }
import ./question { Question }
import ./route { Route }

// A log that begins low, and this near the origin, has seen the takeoff.
const takeoff_km = 50.0

// Between two lines that are this far apart, the aircraft may have changed legs unseen.
const gap_time = 5m
const gap_km = 50.0

pub data Progress {
  km_along: F64,      // from the origin to the latest fix
  steps: List<Step>,  // since the latest jump
}

pub fn of(route: Route, planned: Cruise, log: PositionLog) -> Progress {
  (legs, fixes) = (Legs.new(route), log.way_flown())
  var guesses = Guesses.at_origin()
  var open: Question? = none, steps = List<Step>()
  for i, fix in fixes {
    if i == 0 or log.jumps_between(fixes[i - 1], fix) {
      km = distance_km(
        if i == 0 { route.origin().point } else { fixes[i - 1].position },
        fix.position,
      )
      guesses = guesses.after_appearing(legs, fix.position, km)
      is_takeoff = i == 0 and km < takeoff_km and not pace.is_high(fix, planned)
      open = Question.new(if is_takeoff { :takeoff } else { :appearance }, fix.position)
      steps.clear()
      continue
    }

    reach_km = log.reach_km(fix.time - fixes[i - 1].time)
    km_by_route = longest_way(legs, guesses.best(), fix.position, reach_km)
    step = pace.step(steps, fixes[i - 1], fix, km_by_route, planned)
    steps.push(step)
    is_gap = follows_gap(fixes, i)
    guesses = if is_gap {
      guesses.after_appearing(legs, fix.position, step.km)
    } else {
      guesses.after_flying(legs, fix.position, step.km)
    }

    if edit open is some(asked) { asked.add(fix.position) }
    if guesses.has_turned_back() {
      if edit open is some(asked) {
        asked.cause = :turning_back
      } else {
        open = Question.new(:turning_back, fix.position)
      }
    }

    if open.take() is some(asked) { open = settle(asked, edit guesses, legs, step, reach_km) }
    if is_gap { open = Question.new(:gap(reach_km), fix.position) }
  }

  Progress { km_along: guesses.best().km_along, steps }
}

// Returns the most of the route, within reach, that may lie between a pass and this position. It
// looks both ways, since the pass may be on the way out when it should be on the way back.
fn longest_way(legs: Legs, from: Pass, position: Point, reach_km: F64) -> F64 {
  passes = legs.passes_around(position, from.km_along, reach_km, legs.count())
  near_km = nearest_km(passes) + leeway_km
  ways = passes
    .filter(pass => pass.km_aside <= near_km)
    .map(pass => (pass.km_along - from.km_along).abs())
  ways.filter(km => km <= reach_km).max() else 0.0
}

// A log that's always sparse has no gaps.
fn follows_gap(fixes: [Fix], i: Size) -> Bool {
  silence = fixes[i].time - fixes[i - 1].time
  is_long = silence > gap_time or distance_km(fixes[i - 1].position, fixes[i].position) >= gap_km
  beside = [i - 1, i + 1].filter_map(to => (try fixes.get(to)).time - (try fixes.get(to - 1)).time)
  is_long and silence > (beside.min() else 0s) * 3 / 2
}

// Replaces the guesses with what fits each stretch that ends with this step. Returns the question
// if it's still open.
fn settle(
  take asked: Question,
  edit guesses: Guesses,
  legs: Legs,
  step: Step,
  reach_km: F64,
) -> Question? {
  var open = asked
  while open.next_stretch(step, reach_km) is some(flown) {
    fits = open.best_fits(flown, legs, guesses.best().km_along)
    if not fits.is_empty() { guesses = Guesses.from_fits(fits) }

    if open.is_closed_by(fits, legs) { return none }
    open.skip_stretch()
  }

  open
}
