import ./log_lines { line_at, line_of }
import ./samples { at }

const noon = at("2027-01-09T12:00:00Z")
const first = "2027-01-09T12:00:00Z,10,179.9,11000\n"
const second = "2027-01-09T12:01:00Z,10,-179.9,11000\n"
const very_late = "2027-01-09T09:00:00Z,1,2,3\n"
const goes_on = "2027-01-09T09:01:00Z,1,2,3\n"
const far = "2027-01-09T12:00:20Z,20,179.9,11000\n"
const far_again = "2027-01-09T12:00:40Z,20,179.95,11000\n"

fn log_of(text: Str) -> PositionLog {
  var log = PositionLog.new()
  log.add(text)
  log
}

fn is_within(field: [u8], low: F64, high: F64) -> Bool {
  field.trim().to_float() is some(number) and low <= number <= high
}

// Whether a line has the form that README.md gives, judged without `parse_line`.
fn is_sound(line: [u8]) -> Bool {
  [when, north, east, height] = line.split(',').list() else return false
  time.parse((when.strip_prefix(byte_order_mark) else when).trim()) is not none
    and is_within(north, -90.0, 90.0)
    and is_within(east, -180.0, 180.0)
    and is_within(height, -500.0, 30_000.0)
    and not [north, east, height].all(field => is_within(field, 0.0, 0.0))
}

const zeros = ["0", "0.0", "-0", "+0.000", " 00 ", "0e5"]

// An aircraft that flies east at up to 800 km/h, and logs a line this many seconds after the last.
data Cruiser { north: Latitude, east: Longitude, seconds: Interval }
type Interval = Int where 1 <= it <= 120

// In two minutes, an aircraft can't go 60 km, or 7,000 m up or down.
type Jump = aside(km: JumpKm) | up(meters: JumpMeters) | down(meters: JumpMeters)
type JumpKm = Int where 60 <= it <= 19_000
type JumpMeters = Int where 7000 <= it <= 14_000

fn Cruiser.line(self, index: Int, jump: Jump? = none) -> Text {
  seconds = @seconds * index
  (km, meters) = match jump {
    none => (0, 0)
    some(:aside(km)) => (km, 0)
    some(:up(meters)) => (0, meters)
    some(:down(meters)) => (0, -meters)
  }

  north = @north + (F64(km) / globe.earth_radius_km).to_degrees()
  position = globe.point(north, @east + 0.002 * F64(seconds))
  line_at(noon + 1s * seconds, position, 14_001.0 + F64(meters))
}

fn Cruiser.lines(self, count: Size) -> Text { List.filled_by(count, i => @line(i)).join("") }

type Tenths = Int where 1 <= it <= 5000  // of a second

// Reading the text

test "a header, blank lines, spaces and CR LF are all fine" {
  log = log_of(
    "\u{feff}Time, Latitude, Longitude, Altitude\r\n\r\n 2027-01-09T21:00:00+09:00, -5.5, 20, 300.5\r\n"
  )
  expect log.skipped_count == 0
  expect log.latest == Fix { time: noon, position: globe.point(-5.5, 20.0), altitude: 300.5 }
}

test "a line counts only once it has ended" {
  var log = log_of("{first}2027-01-09T12:01:00Z,10,-179.9,11")
  expect log.latest == log_of(first).latest and log.skipped_count == 0
  log.add("000\n")
  expect log.latest == log_of(second).latest
}

test "it doesn't matter how the log is cut into pieces" (sizes: List<u8>) {
  text = "{first}junk\n{second}{first}2027"
  var log = PositionLog.new(), rest = text.bytes
  for size in sizes {
    piece = rest.first_items(size % 40)
    log.add(piece)
    rest = rest[piece.size..]
  }

  log.add(rest)
  whole = log_of(text)
  expect (log.latest, log.history) == (whole.latest, whole.history)
  expect (log.skipped_count, log.last_skipped) == (whole.skipped_count, whole.last_skipped)
  expect (log.line_count, log.doubted) == (whole.line_count, whole.doubted)
  expect log.unfinished == whole.unfinished
}

// Damaged lines

test "a bad line is skipped and reported, and the next is read" {
  (line, problem) = each(
    ("2027-01-09T12:00:30Z,10,179", Problem.not_four_fields),
    ("2027-01-09T12:00:30Z,10,179,112027-01-09T12:00:40Z,10,179,11000", Problem.not_four_fields),
    ("2027-01-09T12:00:30,10,179,11000", Problem.bad_time),
    ("2027-01-09T12:00:30Z,90.1,179,11000", Problem.bad_latitude),
    ("2027-01-09T12:00:30Z,NaN,179,11000", Problem.bad_latitude),
    ("2027-01-09T12:00:30Z,10,181,11000", Problem.bad_longitude),
    ("2027-01-09T12:00:30Z,10,179,", Problem.bad_altitude),
    ("2027-01-09T12:00:30Z,10,179,36000", Problem.bad_altitude),
    (",0,0,0", Problem.no_position),
    ("2027-01-09T12:00:00Z,11,179,11000", Problem.late),
    ("2027-01-09T11:59:00Z,11,179,11000", Problem.late),
    ("1999-01-09T12:00:00Z,11,179,11000", Problem.late),
  )

  var log = log_of("{first}{line}\n")
  expect log.latest == log_of(first).latest
  expect log.last_skipped == Skipped { line_number: 2, problem } and log.skipped_count == 1
  log.add(second)
  expect log.latest == log_of(second).latest
}

test "a line that's cut off anywhere, and runs into the next, doesn't move the aircraft" {
  log = log_of("{first}{second[..each(1..second.size)]}2027-01-09T12:02:00Z,10,-179.7,11000\n")
  expect log.latest == log_of(first).latest and log.skipped_count == 1
}

test "zeros are never a position, however they're written and whatever came before" (
  lines: List<(i32, [u8; 3])>,
  is_first: Bool,
) {
  before = if is_first { "" } else { first }
  var log = log_of(before)
  for (seconds, spellings) in lines {
    fields = spellings.map(choice => zeros[choice % zeros.size]).join(",")
    log.add("{noon + 1s * seconds},{fields}\n")
    expect log.latest == log_of(before).latest
    expect log.last_skipped?.problem.message == "the receiver has no position"
  }

  expect log.skipped_count == lines.size
}

test "a line with only two zeros is a position" {
  log = log_of("2027-01-09T12:00:00Z,{each("0.0001,0,0", "0,-0.0001,0", "0,0,1")}\n")
  expect log.latest is not none and log.skipped_count == 0
}

test "no junk moves the aircraft" (junk: List<u8>) {
  if junk.split('\n').any(is_sound) { return }
  var log = log_of(first)
  log.add(junk)
  log.add("\n")
  expect log.latest == log_of(first).latest
}

// Late lines

test "a run of late lines doesn't take the aircraft back" {
  log = log_of("{second}2027-01-09T11:58:00Z,1,2,3\n2027-01-09T11:59:00Z,1,2,3\n{first}")
  expect log.latest == log_of(second).latest and log.skipped_count == 3
}

test "a date far in the future doesn't freeze the aircraft" {
  log = log_of("{first}2099-01-01T00:00:00Z,1,2,3\n2027-01-09T12:00:30Z,10,180,11000\n{second}")
  expect log.latest == log_of(second).latest
  expect log.history == log_of("{first}{second}").history and log.history.jumps == []
}

test "two very late lines that aren't in a row don't move the aircraft" {
  between = each(second, first, "2027-01-09T11:30:00Z,1,2,3\n", "junk\n")
  log = log_of("{first}{very_late}{between}{goes_on}")
  expect log.latest == log_of("{first}{between}").latest
}

test "two very late lines in a row don't move the aircraft unless the second is the later" {
  log = log_of("{first}{each(goes_on + very_late, very_late + very_late)}")
  expect log.latest == log_of(first).latest and log.skipped_count == 2
}

test "a blank line or a header doesn't part two lines in a row" {
  log = log_of("{first}{very_late}{each("", "\r\n", "{header}\n")}{goes_on}")
  expect log.latest == log_of(goes_on).latest
}

test "a line that's exactly an hour late doesn't overrule the latest" {
  (time, is_followed) = each(("10:59:59", true), ("11:00:00", false))
  line = "2027-01-09T{time}Z,1,2,3\n"
  expect log_of("{first}{very_late}{line}").latest
    == log_of(if is_followed { line } else { first }).latest
}

// Lines that are out of reach

test "an aircraft's reach is the same anywhere and in any direction, even over the date line" (
  from: (Latitude, Longitude),
  toward: (Latitude, Longitude),
  tenths: Tenths,
  planned: Speed,
) {
  start = globe.point(from.0, each(from.1, 179.999, -180.0))
  seconds = F64(tenths) / 10.0
  (km_over, meters_over) = each((-0.001, -0.01), (0.001, -0.01), (-0.001, 0.01))
  km = 1.0 + (if planned > 1000.0 { planned * 1.5 } else { 1500.0 }) * seconds / 3600.0 + km_over
  (end, _) = globe.Arc.between(start, globe.point(toward.0, toward.1)).after(km)
  (low, high) = (100.0, 100.0 + 300.0 + 50.0 * seconds + meters_over)
  (before, after) = each((low, high), (high, low))
  later = noon + 100ms * tenths
  var log = PositionLog.new(planned)
  log.add(line_at(noon, start, before) + line_at(later, end, after))
  expect log.latest?.time == if km_over < 0.0 and meters_over < 0.0 { later } else { noon }
}

test "in a good log, one stray line changes nothing but the warning" (
  cruiser: Cruiser,
  stray: Jump,
  place: u8,
  is_extra: Bool,
) {
  count = Int(place) + 1
  var good = log_of(cruiser.lines(count))
  var marred = log_of(cruiser.lines(count) + cruiser.line(count, stray))
  for index in (if is_extra { count } else { count + 1 })..count + 20 {
    expect (marred.latest, marred.history) == (good.latest, good.history)
    good.add(cruiser.line(index))
    marred.add(cruiser.line(index))
  }

  expect good.skipped_count == 0 and marred.skipped_count == 1
  expect marred.last_skipped?.line_number == count + 1
  expect marred.last_skipped?.problem.message == "no aircraft could have got there"
}

test "two lines in a row from somewhere else put the aircraft there, as if the log began there" (
  cruiser: Cruiser,
  jump: Jump,
  place: u8,
) {
  count = Int(place) + 1
  var log = log_of(cruiser.lines(count) + cruiser.line(count, jump))

  // By the second line there may have been time to fly there, and then it's no jump.
  is_flown = log.latest is some(from)
    and log_of(cruiser.line(count + 1, jump)).latest is some(to)
    and is_within_reach(to, from, airliner.speed)
  var expected = log_of(if is_flown { cruiser.lines(count) } else { "" })
  for index in count + 1..count + 20 {
    log.add(cruiser.line(index, jump))
    expected.add(cruiser.line(index, jump))
    expect (log.latest, log.history.recent) == (expected.latest, expected.history.recent)
  }

  expect log.skipped_count == 1
}

test "two lines from somewhere else don't move the aircraft if another line parts them" {
  between = each(
    first,
    very_late,
    "junk\n",
    "2027-01-09T12:00:30Z,0,0,0\n",
    "2027-01-09T12:00:30Z,30,179.9,11000\n",
    "2027-01-09T12:00:30Z,10,179.95,11000\n",
  )
  expect log_of("{first}{far}{between}{far_again}").latest == log_of("{first}{between}").latest
  expect log_of("{first}{far}\n{header}\n{far_again}").latest == log_of(far_again).latest
}

test "two lines from somewhere else aren't a jump if they're out of order, or the first was late" {
  lines = each(far + far, far_again + far, "2027-01-09T09:00:00Z,20,179.9,11000\n" + far)
  log = log_of("{first}{lines}")
  expect log.latest == log_of(first).latest and log.skipped_count == 2
  expect log.last_skipped == Skipped { line_number: 3, problem: :out_of_reach }
}

// The fixes that are kept

test "a long log is thinned out" {
  var log = PositionLog.new()
  for tick in 0..7200 {
    log.add(line_of(noon + 500ms * tick, 0.0, F64(tick) / 1000.0))
  }

  expect log.skipped_count == 0 and log.history.recent.size == 61 and log.history.trail.size == 80
}

test "a jump keeps the way flown, but not the position that it overrules" {
  expect log_of("{first}{far}{far_again}").history.trail == log_of(far_again).history.trail
  earlier = "2027-01-09T11:00:00Z,10,175,11000\n"
  expect log_of("{earlier}{first}{far}{far_again}").history.trail
    == log_of("{earlier}{far_again}").history.trail
}
