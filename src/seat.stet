// Where the passenger sits.
import ./window { Side }

// It's none if the passenger hasn't said.
pub type Seat = Side?

pub table next(seat: Seat) -> Seat {
  none         => :left
  some(:left)  => :right
  some(:right) => none
}

// `side` is none for what's dead ahead or behind us, which isn't across the aisle from anyone.
pub fn is_across_aisle(seat: Seat, side: Side?) -> Bool {
  seat is not none and side is not none and side != seat
}
