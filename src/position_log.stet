// What a position log has said so far. Its lines are `time,latitude,longitude,altitude`.
import time
import ./flight { Altitude, Speed, airliner }
import ./globe { Latitude, Longitude, Point }
import ./history { History }

// One line of the log.
pub data Fix { time: Moment, position: Point, altitude: Altitude }

pub table Problem | message: Str {
  not_four_fields | "expected time,latitude,longitude,altitude"
  bad_time        | "the time isn't like 2027-01-09T22:30:00Z"
  bad_latitude    | "the latitude isn't from -90 to 90"
  bad_longitude   | "the longitude isn't from -180 to 180"
  bad_altitude    | "the altitude isn't from -500 to 30000"
  no_position     | "the receiver has no position"
  late            | "it's no later than an earlier line"
  out_of_reach    | "no aircraft could have got there"
}

pub data Skipped { line_number: Int, problem: Problem }

const header = "time,latitude,longitude,altitude"
const byte_order_mark: [u8] = [0xef, 0xbb, 0xbf]

// One line with a date far in the future would make every line after it late. So two lines in a row
// that go on from more than this long before the latest one overrule it.
const wrong_clock = 1h

// No aircraft goes faster than this, unless it's planned to. The slack is for a receiver's noise.
const top_speed = 1500.0
const top_share_of_planned_speed = 1.5
const top_meters_a_second = 50.0
const slack_km = 1.0
const slack_meters = 300.0

pub type PositionLog {
  pub readonly planned_speed: Speed,
  pub readonly latest: Fix? = none,
  pub readonly history: History = History.new(),
  pub readonly skipped_count: Int = 0,
  pub readonly last_skipped: Skipped? = none,
  line_count: Int = 0,
  unfinished: List<u8> = [],                      // what has arrived of the next line
  doubted: Fix? = none,                           // the last line, if very late or out of reach
  lines: ProofOnly<List<Line>> = proof_only([]),  // all so far, but for blank lines and headers
}
  claim identical(@latest, position_after(@lines, @planned_speed))
  claim identical(@doubted, doubted_fix(@lines, @planned_speed))
  claim @history.jumps == jumps_in(@lines, @planned_speed)
  claim if @latest is some(fix) { @history.is_since_jumps(fix) } else { @history.jumps.is_empty() }
  claim not @unfinished.has('\n')

// Where these lines leave the aircraft.
spec fn position_after(lines: [Line], speed: Speed) -> Fix? {
  last = lines.last() else return none
  before = lines[..lines.size - 1]
  if last is :fix(fix) and moves_aircraft(fix, before, speed) {
    fix
  } else {
    position_after(before, speed)
  }
}

// A position moves the aircraft if it's newer than the latest and within its reach. Any other has
// to go on from the line just before it: either both are over an hour late, or both are newer than
// the latest, and the second is within reach of the first.
spec fn moves_aircraft(fix: Fix, before: [Line], speed: Speed) -> Bool {
  latest = position_after(before, speed) else return true
  (fix.time > latest.time and is_within_reach(fix, latest, speed))
    or (before.last() is some(:fix(previous))
      and previous.time < fix.time
      and (latest.time - fix.time > 1h
        or (previous.time > latest.time and is_within_reach(fix, previous, speed))))
}

// When these lines have moved the aircraft to somewhere out of reach. A correction of the date
// takes back all that came after it, jumps and positions alike.
spec fn jumps_in(lines: [Line], speed: Speed) -> [Moment] {
  last = lines.last() else return []
  before = lines[..lines.size - 1]
  earlier = jumps_in(before, speed)
  :fix(fix) = last else return earlier
  latest = position_after(before, speed) else return earlier
  if not moves_aircraft(fix, before, speed) { return earlier }
  if fix.time <= latest.time { return earlier.filter(jump => jump < fix.time) }
  if is_within_reach(fix, latest, speed) { earlier } else { earlier + [fix.time] }
}

spec fn doubted_fix(lines: [Line], speed: Speed) -> Fix? {
  if lines.last() is some(:fix(fix))
      and position_after(lines, speed) is some(latest)
      and (latest.time - fix.time > 1h or fix.time > latest.time) {
    fix
  } else {
    none
  }
}

// One stray line doesn't move the aircraft, and doesn't keep the next good one from moving it.
pub proof fn a_stray_is_passed_over(lines: [Line], good: Fix, stray: Fix, next: Fix, speed: Speed) {
  require moves_aircraft(good, lines, speed)
  require good.time < stray.time and not is_within_reach(stray, good, speed)
  require good.time < next.time and is_within_reach(next, good, speed)
  claim identical(position_after(lines + [:fix(good), :fix(stray)], speed), good)
  claim identical(position_after(lines + [:fix(good), :fix(stray), :fix(next)], speed), next)
}

// No wrong position leaves the aircraft stuck: two newer lines that agree put it there.
pub proof fn two_lines_are_believed(lines: [Line], first: Fix, second: Fix, speed: Speed) {
  require if position_after(lines, speed) is some(latest) { latest.time < first.time }
  require first.time < second.time and is_within_reach(second, first, speed)
  claim identical(position_after(lines + [:fix(first), :fix(second)], speed), second)
}

// Whether all that places and steers the aircraft is the same in both logs.
spec fn PositionLog.flies_like(self, other: PositionLog) -> Bool {
  identical((@latest, @history), (other.latest, other.history))
}

pub fn PositionLog.new(planned_speed: Speed = airliner.speed) -> PositionLog {
  PositionLog { planned_speed }
}

// Adds the next piece of the log, which may begin and end in the middle of a line.
pub fn PositionLog.add(edit self, piece: [u8]) {
  // A line that's half written doesn't move the aircraft.
  claim if not piece.has('\n') { @flies_like(old self) }

  // Each whole line is read once, and the rest is kept for the next piece.
  claim identical(@lines, old @lines + lines_in(old @unfinished + piece))
  claim @unfinished == after_last_line(old @unfinished + piece)
  claim identical(@planned_speed, old @planned_speed)

  // A longitude jumps at the date line, so no line is judged by one.
  claim globe.longitude never called

  var rest = piece
  spec text = @unfinished + piece
  while rest.find('\n') is some(end) {
    invariant identical(@lines + lines_in(@unfinished + rest), old @lines + lines_in(text))
    invariant after_last_line(@unfinished + rest) == after_last_line(text)

    prove (@unfinished + rest).find('\n') == @unfinished.size + end
    line = replace(edit @unfinished, []) + rest[..end]
    @add_line(line)
    rest = rest[end + 1..]
  }

  @unfinished.extend(rest)
}

fn PositionLog.add_line(edit self, line: [u8]) {
  // Nor does one that's damaged, or blank.
  claim if parse_line(line) is not some(:fix(_)) { @flies_like(old self) }
  claim identical(@lines, old @lines + said_by(line)) and @unfinished == old @unfinished

  @line_count += 1
  parsed = parse_line(line) else return
  match parsed {
    :fix(fix) => @add_fix(fix)
    :damaged(problem) => {
      @doubted = none
      @lines = proof_only(@lines + [:damaged(problem)])
      @skip(problem)
    }
  }
}

fn PositionLog.add_fix(edit self, fix: Fix) {
  claim if old @latest is some(before) and fix.time <= before.time {
    // An older position isn't taken, unless it's the second in a row from over an hour before.
    if before.time - fix.time <= 1h or old @doubted is none { identical(@latest, old @latest) }
  } else if old @latest is some(before) and not is_within_reach(fix, before, @planned_speed) {
    // If it's taken, the jump is marked, and the recent fixes start afresh.
    @flies_like(old self)
      or (@history.recent.size == 1
        and identical(@history.recent[0], fix)
        and @history.jumps.last() == fix.time)
  } else {
    // Any other is always taken.
    @latest is some(after) and identical(after, fix)
  }

  // A line that's skipped doesn't change the course or the trail either.
  claim if not moves_aircraft(fix, old @lines, @planned_speed) { @flies_like(old self) }
  claim identical(@lines, old @lines + [:fix(fix)]) and @unfinished == old @unfinished

  verdict = @judge(fix)
  @lines = proof_only(@lines + [:fix(fix)])
  @doubted = if verdict is :doubted(_) { fix } else { none }
  match verdict {
    :refused(problem) | :doubted(problem) => return @skip(problem)
    :goes_on => {}
    :corrects_date => @history.forget_from(fix.time)
    :jumps(from) => @history.jump(from, fix)
  }

  @latest = fix
  @history.add(fix)
}

// What a line with a position in it does.
type Verdict =
  | goes_on
  | corrects_date     // It's the second in a row from long before the latest.
  | jumps(from: Fix)  // It's the second in a row from out of reach.
  | doubted(Problem)  // It's skipped, but the next line may agree with it.
  | refused(Problem)

fn PositionLog.judge(self, fix: Fix) -> Verdict {
  latest = @latest else return :goes_on
  if fix.time <= latest.time {
    if latest.time - fix.time <= wrong_clock { return :refused(:late) }
    is_confirmed = @doubted is some(earlier) and earlier.time < fix.time
    return if is_confirmed { :corrects_date } else { :doubted(:late) }
  }

  if is_within_reach(fix, latest, @planned_speed) { return :goes_on }
  is_confirmed = @doubted is some(earlier)
    and latest.time < earlier.time < fix.time
    and is_within_reach(fix, earlier, @planned_speed)
  if is_confirmed { :jumps(latest) } else { :doubted(:out_of_reach) }
}

// Returns the furthest that this aircraft could fly in that time.
pub fn PositionLog.reach_km(self, time: Duration) -> F64 { furthest_km(time, @planned_speed) }

fn furthest_km(time: Duration, planned_speed: Speed) -> F64 {
  speed = max(top_speed, top_share_of_planned_speed * planned_speed)
  slack_km + speed * time.float_seconds() / 3600.0
}

// Whether an aircraft could have flown to `fix` from an earlier one.
fn is_within_reach(fix: Fix, from: Fix, planned_speed: Speed) -> Bool {
  seconds = (fix.time - from.time).float_seconds()
  globe.distance_km(from.position, fix.position) <= furthest_km(fix.time - from.time, planned_speed)
    and (fix.altitude - from.altitude).abs() <= slack_meters + top_meters_a_second * seconds
}

fn PositionLog.skip(edit self, problem: Problem) {
  @skipped_count += 1
  @last_skipped = Skipped { line_number: @line_count, problem }
}

type Line = fix(Fix) | damaged(Problem)

// No list in the running program is as long as this limit.
spec fn said_by(line: [u8]) -> [Line] {
  if line.size <= 1 << 48 and parse_line(line) is some(parsed) { [parsed] } else { [] }
}

// What the whole lines of a text say.
spec fn lines_in(text: [u8]) -> [Line] {
  end = text.find('\n') else return []
  said_by(text[..end]) + lines_in(text[end + 1..])
}

spec fn after_last_line(text: [u8]) -> [u8] {
  end = text.find('\n') else return text
  after_last_line(text[end + 1..])
}

// Returns none for a blank line or a header.
fn parse_line(line: [u8]) -> Line? {
  fields =
    (line.strip_prefix(byte_order_mark) else line).split(',').list().map(field => copy field.trim())
  if line.trim().is_empty() or fields.join(",").equals_no_case_ascii(header) { return none }
  [when, north, east, height] = fields else return :damaged(:not_four_fields)
  if [north, east, height].all(field => field.to_float() == 0.0) { return :damaged(:no_position) }
  moment = time.parse(when) else return :damaged(:bad_time)
  latitude = Latitude.of(north.to_float() else F64.nan()) else return :damaged(:bad_latitude)
  longitude = Longitude.of(east.to_float() else F64.nan()) else return :damaged(:bad_longitude)
  altitude = Altitude.of(height.to_float() else F64.nan()) else return :damaged(:bad_altitude)
  :fix(Fix { time: moment, position: globe.point(latitude, longitude), altitude })
}
