// How the display stands with a position log, and what time the log makes it.
import ./position_log { PositionLog }

// A fix that arrives this long after its own time is being played back from a recording.
const longest_delay = 15m

// A log that's opened this long after its flight should have landed is a recording too.
const longest_overrun = 1h

// Two clocks that both tell the real time are closer than this.
const clock_tolerance = 1m

// The log is read every second. So if two reads are further apart than this, the program was
// suspended or the computer was asleep.
const longest_pause = 3s

// These are the times of the reads on each side of it.
pub data Suspension { began: Moment, ended: Moment }

// All but the log's own times are by the computer's clock.
pub data Tracking {
  log: PositionLog = PositionLog.new(),
  clock_offset: Duration = 0s,  // the flight's time, less the computer's
  read_error: Text? = none,
  read_at: Moment,
  suspension: Suspension? = none,  // the latest
}

pub fn Tracking.is_live(self) -> Bool { @clock_offset.abs() < clock_tolerance }

// Returns how things stand once the log has been read again, and gives this landing.
pub fn Tracking.after_read(
  self,
  log: PositionLog,
  read_error: Text?,
  landing: Moment,
  wall: Moment,
) -> Tracking {
  suspension: Suspension? = if wall - @read_at > longest_pause {
    Suspension { began: @read_at, ended: wall }
  } else {
    @suspension
  }

  clock_offset = match log.latest {
    none => 0s
    some(fix) if @log.latest == fix => @clock_offset

    // Nobody saw when this line came, so it says nothing against the clock that we have.
    some(fix) if @log.latest is not none and @may_have_missed(suspension) =>
      max(@clock_offset, fix.time - wall)
    some(fix) => offset_for(
      fix.time,
      landing,
      @log.latest is none,
      wall,
      if @is_live() { suspension } else { none },
    )
  }

  Tracking { log, clock_offset, read_error, read_at: wall, suspension }
}

// Whether a line that the next read finds may have been written during the suspension. That may
// have begun in the middle of a read, so the read after that one counts too.
fn Tracking.may_have_missed(self, suspension: Suspension?) -> Bool {
  suspension is some(span) and (@read_at == span.began or @read_at == span.ended)
}

// Returns what to add to the computer's clock, once there's a new fix and the landing that it
// gives. That's nothing for a live log, even one that has gone quiet. A recording runs on from its
// latest fix.
fn offset_for(
  fix_time: Moment,
  landing: Moment,
  is_first_fix: Bool,
  wall: Moment,
  excused: Suspension?,
) -> Duration {
  // The display is never behind the log, and goes by one of the two clocks.
  claim wall + result >= fix_time
  claim result == 0s or wall + result == fix_time

  live_until = if is_first_fix { landing + longest_overrun } else { fix_time + longest_delay }
  time_lost = if excused is some(span) {
    max(span.ended - max(span.began, fix_time), 0s)
  } else {
    0s
  }

  if fix_time <= wall <= live_until + time_lost { 0s } else { fix_time - wall }
}
