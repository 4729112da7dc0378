// How the display stands with a position log, and what time the log makes it.
import ./flight { Flight }
import ./position_log { PositionLog }

// A fix that arrives this long after its own time is being played back from a recording.
const longest_delay = 15m

// A log that's opened this long after its flight should have landed is a recording too.
const longest_overrun = 1h

pub data Tracking {
  log: PositionLog = PositionLog.new(),
  clock_offset: Duration = 0s,  // the flight's time, less the computer's
  read_error: Text? = none,
}

// Returns what to add to the computer's clock, once a new fix has given `rest` of the flight.
// That's nothing for a live log, even one that has gone quiet. A recording runs on from its latest
// fix.
pub fn clock_offset(rest: Flight, is_first_fix: Bool, wall: Moment) -> Duration {
  // The display is never behind the log.
  claim wall + result >= rest.start

  live_until = if is_first_fix {
    rest.arrival + longest_overrun
  } else {
    rest.start + longest_delay
  }

  if rest.start <= wall <= live_until { 0s } else { rest.start - wall }
}
