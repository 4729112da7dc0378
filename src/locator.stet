// Keeps track of where on its route an aircraft is, from one move to the next.
//
// A position alone can't say that where the route doubles back. So each move carries a few guesses
// forward. While they may all be on the wrong leg, there's also a question, whose answer replaces
// them.
import ./flight { Cruise }
import ./globe { Point, distance_km }
import ./ground_speed { Step }
import ./guesses { Guesses }
import ./legs { Legs, leeway_km, nearest_km }
import ./moves { Move }
import ./phase
import ./position_log { Fix }
import ./question { Question }
import ./route { Route }

// A log that begins low, and this near the origin, has seen the takeoff.
const takeoff_km = 50.0

pub type Locator { legs: Legs, guesses: Guesses, question: Question? }

pub fn Locator.new(route: Route, planned: Cruise, first: Fix) -> Locator {
  legs = Legs.new(route)
  km = distance_km(route.origin().point, first.position)
  is_takeoff = km < takeoff_km and not phase.is_high(first, planned)
  Locator {
    guesses: Guesses.at_origin().after_appearing(legs, first.position, km),
    question: Question.new(if is_takeoff { :takeoff } else { :appearance }, first.position),
    legs,
  }
}

// Returns how far the aircraft is from the origin, along the route.
pub fn Locator.km_along(self) -> F64 { @guesses.best().km_along }

// Returns the most of the route, within reach, that the next move may have followed. It looks both
// ways, since the best guess may be on the way out when it should be on the way back.
pub fn Locator.longest_way(self, move: Move) -> F64 {
  passes = @legs.passes_around(move.to.position, @km_along(), move.reach_km, @legs.count())
  near_km = nearest_km(passes) + leeway_km
  ways =
    passes.filter(pass => pass.km_aside <= near_km).map(pass => (pass.km_along - @km_along()).abs())
  ways.filter(km => km <= move.reach_km).max() else 0.0
}

pub fn Locator.jump(edit self, move: Move) {
  position = move.to.position
  @guesses = @guesses.after_appearing(@legs, position, distance_km(move.from.position, position))
  @question = Question.new(:appearance, position)
}

// Follows a move that the aircraft flew, whose length is that of `step`.
pub fn Locator.fly(edit self, move: Move, step: Step) {
  position = move.to.position
  @guesses = if move.kind is :gap {
    @guesses.after_appearing(@legs, position, step.km)
  } else {
    @guesses.after_flying(@legs, position, step.km)
  }

  if edit @question is some(open) { open.add(position) }
  if @guesses.has_turned_back() { @note_turning_back(position) }
  @settle(move, step)
  if move.kind is :gap { @question = Question.new(:gap(move.reach_km), position) }
}

// A question that's open already keeps the stretches that it has yet to try.
fn Locator.note_turning_back(edit self, position: Point) {
  if edit @question is some(open) {
    open.cause = :turning_back
  } else {
    @question = Question.new(:turning_back, position)
  }
}

// Replaces the guesses with what fits each stretch that ends with this move, until one closes the
// question.
fn Locator.settle(edit self, move: Move, step: Step) {
  var open = @question.take() else return
  while open.next_stretch(step, move.reach_km) is some(flown) {
    fits = open.best_fits(flown, @legs, @km_along())
    if not fits.is_empty() { @guesses = Guesses.from_fits(fits) }
    if open.is_closed_by(fits, @legs) { return }
    open.skip_stretch()
  }

  @question = open
}
