// How the display stands with a position log, and what time the log makes it.
import ./position_log { PositionLog }

// A fix that arrives this long after its own time is being played back from a recording.
const longest_delay = 15m

// A log that's opened this long after its flight should have landed is a recording too.
const longest_overrun = 1h

// Two clocks that both tell the real time are closer than this.
const clock_tolerance = 1m

// The log is read every second. So if two reads are further apart than this, the program was
// suspended or the computer was asleep.
const longest_pause = 3s

// These are the times of the reads on each side of it.
pub data Suspension { began: Moment, ended: Moment }

// Whether a line that's found after a read at this time may have been written during the
// suspension. That may have begun in the middle of a read, so the read after that one counts too.
fn Suspension.hides_line_after(self, read_at: Moment) -> Bool {
  read_at == @began or read_at == @ended
}

// Returns how much of the suspension came after this time.
fn Suspension.length_after(self, time: Moment) -> Duration { max(@ended - max(@began, time), 0s) }

// All but the log's own times are by the computer's clock.
pub data Tracking {
  log: PositionLog = PositionLog.new(),
  clock_offset: Duration = 0s,  // the flight's time, less the computer's
  read_error: Text? = none,
  read_at: Moment,
  suspension: Suspension? = none,  // the latest
}

pub fn Tracking.is_live(self) -> Bool { @clock_offset.abs() < clock_tolerance }

// Returns how things stand once the log has been read again, and gives this landing.
pub fn Tracking.after_read(
  self,
  log: PositionLog,
  read_error: Text?,
  landing: Moment,
  wall: Moment,
) -> Tracking {
  suspension: Suspension? = if wall - @read_at > longest_pause {
    Suspension { began: @read_at, ended: wall }
  } else {
    @suspension
  }

  clock_offset = match log.latest {
    none => 0s
    some(fix) if @log.latest == fix => @clock_offset
    some(fix) => match @deadline_for(fix.time, landing, suspension) {
      :at(deadline) => offset_for(fix.time, deadline, wall)

      // The line says nothing against the clock that we have, unless it's ahead of that.
      :unknown => max(@clock_offset, fix.time - wall)
    }
  }

  Tracking { log, clock_offset, read_error, read_at: wall, suspension }
}

// When a new line has to be found, for the log to be live.
type Deadline = at(Moment) | unknown

// A suspension can make a line look late in two ways. Either we were asleep when it was written, or
// its writer was asleep too, and is catching up.
fn Tracking.deadline_for(
  self,
  fix_time: Moment,
  landing: Moment,
  suspension: Suspension?,
) -> Deadline {
  is_first = @log.latest is none
  usual = if is_first { landing + longest_overrun } else { fix_time + longest_delay }
  span = suspension else return :at(usual)

  // If we were asleep, nobody saw when it came. A first line has to set the clock all the same.
  if not is_first and span.hides_line_after(@read_at) { return :unknown }

  // A live log's writer is given the time that it lost. A recording isn't made live by that.
  :at(if @is_live() { usual + span.length_after(fix_time) } else { usual })
}

// Returns what to add to the computer's clock, once there's a new fix. That's nothing for a live
// log, even one that has gone quiet. A recording runs on from its latest fix.
fn offset_for(fix_time: Moment, deadline: Moment, wall: Moment) -> Duration {
  // The display is never behind the log, and goes by one of the two clocks.
  claim wall + result >= fix_time
  claim result == 0s or wall + result == fix_time

  if fix_time <= wall <= deadline { 0s } else { fix_time - wall }
}
