// A log as the moves from each of its fixes to the next.
import ./globe { distance_km }
import ./position_log { Fix, PositionLog }

// Between two fixes that are this far apart, the aircraft may have changed legs unseen.
const gap_time = 5m
const gap_km = 50.0

pub type Kind =
  | seen  // The log followed the aircraft.
  | gap   // The aircraft flew on, but the log missed too much of that.
  | jump  // No aircraft could have flown it.

// `reach_km` is the furthest that the aircraft could have flown in that time.
pub data Move { from: Fix, to: Fix, kind: Kind, reach_km: F64 }

pub fn of(log: PositionLog) -> List<Move> {
  // Each goes on from the one before, up to the latest fix, and none hides a jump.
  claim every i in 1..result.size { result[i].from.time == result[i - 1].to.time }
  claim if result.last() is some(last) { log.latest?.time == last.to.time }
  claim every move in result {
    (move.kind is :jump) == not log.history.is_unbroken(move.from, move.to)
  }

  fixes = log.history.fixes_up_to(log.latest else return [])
  var moves = List<Move>()
  for i in 1..fixes.size {
    (from, to) = (fixes[i - 1], fixes[i])
    kind: Kind = if log.history.jumps_between(from, to) {
      :jump
    } else if follows_gap(fixes, i) {
      :gap
    } else {
      :seen
    }

    moves.push(Move { from, to, kind, reach_km: log.reach_km(to.time - from.time) })
  }

  moves
}

// A log that's always sparse has no gaps.
fn follows_gap(fixes: [Fix], i: Size) -> Bool {
  silence = fixes[i].time - fixes[i - 1].time
  is_long = silence > gap_time or distance_km(fixes[i - 1].position, fixes[i].position) >= gap_km
  beside = [i - 1, i + 1].filter_map(to => (try fixes.get(to)).time - (try fixes.get(to - 1)).time)
  is_long and silence > (beside.min() else 0s) * 3 / 2
}
