// What a position log has said so far. Its lines are `time,latitude,longitude,altitude`.
import time
import ./flight { Altitude }
import ./globe { Latitude, Longitude, Point }

// One line of the log.
pub data Fix { time: Moment, position: Point, altitude: Altitude }

pub table Problem | message: Str {
  not_four_fields | "expected time,latitude,longitude,altitude"
  bad_time        | "the time isn't like 2027-01-09T22:30:00Z"
  bad_latitude    | "the latitude isn't from -90 to 90"
  bad_longitude   | "the longitude isn't from -180 to 180"
  bad_altitude    | "the altitude isn't from -500 to 30000"
  late            | "it's no later than an earlier line"
}

pub data Skipped { line_number: Int, problem: Problem }

const header = "time,latitude,longitude,altitude"
const byte_order_mark: [u8] = [0xef, 0xbb, 0xbf]

// One line with a date far in the future would make every line after it late. So two lines in a row
// that go on from more than this long before the latest one overrule it.
const wrong_clock = 1h

// `recent` reaches back this far, and has a fix at most this often.
pub const recent_span = 10m
pub const recent_spacing = 10s

const trail_spacing_km = 10.0

pub type PositionLog {
  pub readonly latest: Fix? = none,
  pub readonly recent: List<Fix> = [],
  pub readonly trail: List<Fix> = [],  // the whole way flown, thinned out
  pub readonly skipped_count: Int = 0,
  pub readonly last_skipped: Skipped? = none,
  line_count: Int = 0,
  unfinished: List<u8> = [],  // what has arrived of the next line
  doubted: Fix? = none,       // the last fix that was read, if it was very late
}

pub fn PositionLog.new() -> PositionLog { PositionLog {} }

// Adds the next piece of the log, which may begin and end in the middle of a line.
pub fn PositionLog.add(edit self, piece: [u8]) {
  // A line that's half written doesn't move the aircraft.
  claim if not piece.has('\n') { identical(@latest, old @latest) }

  var rest = piece
  while rest.find('\n') is some(end) {
    line = replace(edit @unfinished, []) + rest[..end]
    @add_line(line)
    rest = rest[end + 1..]
  }

  @unfinished.extend(rest)
}

fn PositionLog.add_line(edit self, line: [u8]) {
  // Nor does one that's damaged.
  claim if parse_line(line) is :damaged(_) { identical(@latest, old @latest) }

  @line_count += 1
  match parse_line(line) {
    :fix(fix) => @add_fix(fix)
    :damaged(problem) => @skip(problem)
    :nothing => {}
  }
}

fn PositionLog.add_fix(edit self, fix: Fix) {
  // A newer position is always taken.
  claim if old @latest is some(before) and fix.time <= before.time {
    // An older one isn't, unless it's the second in a row from over an hour before.
    if before.time - fix.time <= 1h or old @doubted is none { identical(@latest, old @latest) }
  } else {
    @latest is some(after) and identical(after, fix)
  }

  doubted = @doubted.take()
  if @latest is some(latest) and fix.time <= latest.time {
    if latest.time - fix.time <= wrong_clock { return @skip(:late) }
    is_confirmed = doubted is some(earlier) and earlier.time < fix.time
    if not is_confirmed {
      @doubted = fix
      return @skip(:late)
    }

    @recent.retain(kept => kept.time < fix.time)
    @trail.retain(kept => kept.time < fix.time)
  }

  @latest = fix
  remember(edit @recent, fix)
  is_near = @trail.last() is some(last)
    and globe.distance_km(last.position, fix.position) < trail_spacing_km
  if not is_near { @trail.push(fix) }
}

fn remember(edit recent: List<Fix>, fix: Fix) {
  if recent.last() is some(last) and fix.time - last.time < recent_spacing { return }
  recent.push(fix)
  while recent.size > 1 and fix.time - recent[1].time >= recent_span { _ = recent.remove(0) }
}

fn PositionLog.skip(edit self, problem: Problem) {
  @skipped_count += 1
  @last_skipped = Skipped { line_number: @line_count, problem }
}

type Line = fix(Fix) | damaged(Problem) | nothing

fn parse_line(line: [u8]) -> Line {
  fields =
    (line.strip_prefix(byte_order_mark) else line).split(',').list().map(field => copy field.trim())
  if line.trim().is_empty() or fields.join(",").equals_no_case_ascii(header) { return :nothing }
  [when, north, east, height] = fields else return :damaged(:not_four_fields)
  moment = time.parse(when) else return :damaged(:bad_time)
  latitude = Latitude.of(north.to_float() else F64.nan()) else return :damaged(:bad_latitude)
  longitude = Longitude.of(east.to_float() else F64.nan()) else return :damaged(:bad_longitude)
  altitude = Altitude.of(height.to_float() else F64.nan()) else return :damaged(:bad_altitude)
  :fix(Fix { time: moment, position: globe.point(latitude, longitude), altitude })
}
