// How the display stands with a position log, and what time the log makes it.
import ./position_log { PositionLog }

// A fix that arrives this long after its own time is being played back from a recording.
const longest_delay = 15m

// A log that's opened this long after its flight should have landed is a recording too.
const longest_overrun = 1h

pub data Tracking {
  log: PositionLog,
  clock_offset: Duration,  // the flight's time, less the computer's
  read_error: Text?,
  read_at: Moment,  // by the computer's clock
}

// Returns what to add to the computer's clock, once there's a new fix and the landing that it
// gives. That's nothing for a live log, even one that has gone quiet. A recording runs on from its
// latest fix.
pub fn clock_offset(
  fix_time: Moment,
  landing: Moment,
  is_first_fix: Bool,
  wall: Moment,
) -> Duration {
  // The display is never behind the log, and goes by one of the two clocks.
  claim wall + result >= fix_time
  claim result == 0s or wall + result == fix_time

  live_until = if is_first_fix { landing + longest_overrun } else { fix_time + longest_delay }
  if fix_time <= wall <= live_until { 0s } else { fix_time - wall }
}
