// A few guesses at where on its route an aircraft is. Each goes on from an earlier one, and carries
// the doubt that it has gathered on the way.
import ./doubt
import ./globe { Point }
import ./legs { Legs, Pass }
import ./stretch { Fit }

// A guess is kept while it's among the best few, and its doubt is within this much of the least.
const most_guesses = 8
const margin = 10.0

// This keeps a route with thousands of legs quick. A guess skips only so many from one fix to the
// next.
const most_legs_skipped = 100

// No holding pattern goes back this far.
const turned_back_km = 100.0

data Guess {
  pass: Pass,
  doubt: F64 = 0.0,    // for the moves that led here
  km_back: F64 = 0.0,  // how far those moves have come back along the route
}

fn Guess.total_doubt(self) -> F64 { @doubt + doubt.for_being_aside(@pass.km_aside) }

// Returns the guess that the aircraft went on to `pass` in a move of `km`.
fn Guess.moved_to(self, pass: Pass, km: F64) -> Guess {
  Guess {
    pass,
    doubt: @doubt + doubt.for_move(@pass, pass, km),
    km_back: max(@km_back + @pass.km_along - pass.km_along, 0.0),
  }
}

// The best comes first.
pub type Guesses { kept: List<Guess> }

pub fn Guesses.at_origin() -> Guesses {
  Guesses { kept: [Guess { pass: Pass { km_along: 0.0, km_aside: 0.0 } }] }
}

pub fn Guesses.from_fits(fits: [Fit]) -> Guesses {
  likeliest(fits.map(fit => Guess { pass: fit.end, doubt: fit.doubt }))
}

pub fn Guesses.best(self) -> Pass { @kept[0].pass }

pub fn Guesses.has_turned_back(self) -> Bool { @kept[0].km_back > turned_back_km }

// Returns the guesses once the log has seen the aircraft fly `km` to this position.
pub fn Guesses.after_flying(self, legs: Legs, position: Point, km: F64) -> Guesses {
  likeliest(@successors(legs, position, km, most_legs_skipped))
}

// Returns them once it has appeared at this position, `km` on, with no way flown to go by.
pub fn Guesses.after_appearing(self, legs: Legs, position: Point, km: F64) -> Guesses {
  var moved = @successors(legs, position, km, legs.count())
  for edit guess in moved {
    guess.doubt += doubt.for_appearing_aside(guess.pass.km_aside)
  }

  likeliest(moved)
}

// Returns where each guess may have gone in a move of `km` to this position.
fn Guesses.successors(self, legs: Legs, position: Point, km: F64, most_legs: Size) -> List<Guess> {
  @kept.flat_map(guess => {
    // Any further skip would be doubted too much to be kept.
    skip_km = (guess.pass.km_aside + km + margin) / doubt.per_km_skipped
    passes = legs.passes_around(position, guess.pass.km_along + km, skip_km, most_legs)
    passes.map(pass => guess.moved_to(pass, km))
  })
}

fn likeliest(guesses: [Guess]) -> Guesses {
  sorted = guesses.sorted_by(guess => guess.total_doubt())
  var kept = List<Guess>()
  for guess in sorted {
    if kept.size == most_guesses or guess.total_doubt() > sorted[0].total_doubt() + margin { break }
    if not kept.any(other => other.pass == guess.pass) { kept.push(guess) }
  }

  Guesses { kept }
}
