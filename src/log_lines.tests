// Lines of a position log, for the tests to share. Angles are in degrees, and heights in meters.
import ./flight { Flight }
import ./globe { Point }
import ./samples { at }

pub fn line_of(time: Moment, north: F64, east: F64, altitude: F64 = 11_000.0) -> Text {
  "{time},{north},{east},{altitude}\n"
}

pub fn line_at(time: Moment, position: Point, altitude: F64) -> Text {
  line_of(time, globe.latitude(position), globe.longitude(position), altitude)
}

// Returns the line that an aircraft on this flight would log at `time`, rounded as a receiver's is.
pub fn line_on(flight: Flight, time: Moment) -> Text {
  pose = flight.pose_at(time)
  (north, east) = (globe.latitude(pose.position), globe.longitude(pose.position))
  line_of(time, (north * 1e6).round() / 1e6, (east * 1e6).round() / 1e6, pose.altitude.round())
}

// Returns a line a minute from `first` to `last`. Each is a `step` north and east of the one
// before, and is `climb` higher, up to 11,000 m.
pub fn lines_between(
  first: Moment,
  last: Moment,
  start: (F64, F64),
  step: (F64, F64) = (0.0, 0.13),
  altitude: F64 = 11_000.0,
  climb: F64 = 0.0,
) -> Text {
  lines = List.filled_by((last - first) / 1m + 1, i => {
    (north, east) = (start.0 + step.0 * F64(i), start.1 + step.1 * F64(i))
    line_of(first + 1m * i, north, east, min(altitude + climb * F64(i), 11_000.0))
  })

  lines.join("")
}

// Returns a time such as "02:46" or "02:46:30" on 1 March 2031. That's later than the tests' clock,
// so a log from that day is a recording, and sets the time on board.
pub fn march(time: Str) -> Moment {
  at(if time.count(":") == 1 { "2031-03-01T{time}:00Z" } else { "2031-03-01T{time}Z" })
}

// Returns 13 lines of level flight on the equator. The last is at 00:12 and 21.56°E.
pub fn cruising() -> Text { lines_between(march("00:00"), march("00:12"), (0.0, 20.0)) }
