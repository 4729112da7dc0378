// How far along its route a logged aircraft has got.
//
// A position alone can't say that where the route doubles back. So this follows the log from fix to
// fix, and keeps a few guesses, each of which goes on from an earlier one.
import ./globe { Point, distance_km }
import ./legs { Legs, Pass }
import ./position_log { Fix }
import ./route { Route }

// How much a kilometer of the route that's skipped, or flown backward, counts against a leg,
// compared with a kilometer to the side of it.
pub const weight = 0.05

// This is longer than most holding patterns, or a departure the wrong way. So a move this long
// shows which way the aircraft is going along the route.
const stretch_km = 50.0

// No holding pattern goes back this far.
const turned_back_km = 2.0 * stretch_km

// A guess is kept while it's among the best few, and scores within this much of the best.
const most_guesses = 8
const margin_km = 10.0

data Guess {
  pass: Pass,
  doubt: F64 = 0.0,    // what counts against the moves that led here
  km_back: F64 = 0.0,  // how far those moves have come back along the route
}

fn Guess.score(self) -> F64 { @doubt + @pass.km_aside }

// Returns the guess that the aircraft went on to `pass` in a move of `km`.
fn Guess.moved_to(self, pass: Pass, km: F64) -> Guess {
  km_gained = pass.km_along - @pass.km_along
  Guess {
    pass,
    doubt: @doubt + weight * (km_gained - km).abs(),
    km_back: max(@km_back - km_gained, 0.0),
  }
}

// Returns how far the last of the fixes is from the origin, along the route.
pub fn km_along(route: Route, fixes: [Fix]) -> F64 {
  (legs, origin) = (Legs.new(route), route.origin().point)
  var guesses: List<Guess> = [Guess { pass: Pass { km_along: 0.0, km_aside: 0.0 } }]

  // The guesses may be on the wrong leg since this fix, so the next stretch has to settle it.
  var unsettled: Size? = none
  for i, fix in fixes {
    km = distance_km(if i == 0 { origin } else { fixes[i - 1].position }, fix.position)
    guesses = likeliest(moves(legs, guesses, fix.position, km))
    while unsettled is some(from)
        and distance_km(fixes[from].position, fix.position) >= stretch_km {
      fitting = fit(legs, guesses, fixes[from..=i])
      unsettled = if fitting.is_empty() { from + 1 } else { none }
      if not fitting.is_empty() { guesses = likeliest(fitting) }
    }

    is_away = distance_km(origin, fix.position) >= stretch_km
    has_turned_back = unsettled is none and guesses[0].km_back > turned_back_km
    if (is_away and resumes_at(fixes, i)) or has_turned_back { unsettled = i }
  }

  guesses[0].pass.km_along
}

// Whether this is the first fix, or the first after a gap. A log that's always sparse has no gaps.
fn resumes_at(fixes: [Fix], i: Size) -> Bool {
  if i == 0 { return true }
  (before, fix) = (fixes[i - 1], fixes[i])
  silence = fix.time - before.time
  (silence > 5m or distance_km(before.position, fix.position) >= stretch_km)
    and fixes.get(i + 1) is some(next)
    and silence * 2 > (next.time - fix.time) * 3
}

// Returns where each guess may have gone in a move of `km` to this position.
fn moves(legs: Legs, guesses: [Guess], position: Point, km: F64) -> List<Guess> {
  guesses.flat_map(guess => {
    // Any further skip would score too badly to be kept.
    skip_km = km + (guess.pass.km_aside + km + margin_km) / weight
    passes = legs.passes(position, guess.pass.km_along - skip_km, guess.pass.km_along + skip_km)
    passes.map(pass => guess.moved_to(pass, km))
  })
}

// The best comes first.
fn likeliest(guesses: [Guess]) -> List<Guess> {
  sorted = guesses.sorted_by(guess => guess.score())
  var kept = List<Guess>()
  for guess in sorted {
    if kept.size == most_guesses or guess.score() > sorted[0].score() + margin_km { break }
    if not kept.any(other => other.pass == guess.pass) { kept.push(guess) }
  }

  kept
}

// Returns a guess, wherever it is on the route, for each leg that leads the way that the stretch
// does.
fn fit(legs: Legs, guesses: [Guess], stretch: [Fix]) -> List<Guess> {
  [first, .., last] = stretch else panic("a stretch has two ends")
  km = distance_km(first.position, last.position)
  starts = legs.passes(first.position)
  near(legs.passes(last.position)).filter_map(end => {
    _ = try starts.first_where(
      start => 0.0 < end.km_along - start.km_along <= 2.0 * km + 2.0 * stretch_km
    )
    Guess { pass: end, doubt: try guesses.map(guess => guess.moved_to(end, 0.0).doubt).min() }
  })
}

fn near(passes: [Pass]) -> List<Pass> {
  nearest_km = passes.map(pass => pass.km_aside).min() else panic("a route passes everywhere")
  passes.filter(pass => pass.km_aside <= nearest_km + 2.0 * stretch_km)
}
