// These tests use the display while it runs, as a passenger would, on a simulated machine.
import extra/tui
import server/scenarios { HostProcess, move_clock, read_file, start_command, wait, write_file }
import ./log_lines { cruising, line_of, lines_between, march }
import ./main
import ./samples { at }

fn on_a_machine(scene: fn()) {
  run_as_written()
  scenarios.run(main.main, autostart: false, scene: scene)
}

type Display { process: HostProcess }

fn open_display(arguments: Str) -> Display {
  process = start_command(arguments, has_terminal: true)
  wait(100ms)
  Display { process }
}

// Flies along the equator, with a log that begins with these lines.
fn follow_log(log: Str, options: Str, from: Int = 10, to: Int = 50) -> Display {
  write_file("route.csv", "name,latitude,longitude\nOrigin,0,{from}\nDestination,0,{to}\n")
  write_file("log.csv", log)
  open_display("route.csv --log log.csv {options}")
}

// The places are pairs of latitude and longitude.
fn follow_route(places: [(F64, F64)], log: Str) -> Display {
  rows = places.map(((north, east)) => "Place,{north},{east}\n").join("")
  write_file("route.csv", "name,latitude,longitude\n{rows}")
  write_file("log.csv", log)
  open_display("route.csv --log log.csv --wake")
}

// Adds a line to the log, and waits until it has been read.
fn report(time: Str, east: F64, altitude: F64 = 11_000.0) {
  log = read_file("log.csv") else panic("there's no log")
  write_file("log.csv", log + line_of(march(time), 0.0, east, altitude))
  wait(1s)
}

fn Display.press(self, keys: Str) {
  @process.type_text(keys)
  wait(100ms)
}

fn Display.screen(self) -> tui.Frame {
  var pane = tui.Pane.new(80, 24, 0)
  _ = pane.push(@process.terminal_output().bytes)
  pane.frame(0)
}

fn Display.shows(self, text: Str) -> Bool { @screen().text().contains(text) }

// It's empty if there's no such row.
fn Display.alarm_row(self) -> Text {
  text = @screen().text()
  rows = text.lines().filter(line => line.contains("Alarm") or line.contains("Wake"))
  rows.map(row => row.trim()).join("\n")
}

fn Display.bells(self) -> Int { @process.terminal_output().count("\x07") }

const before_dawn = "Alarm in 2 h 34 min, for the sunrise"
const wake_for_sunrise = "Wake up for the sunrise! Space to snooze, any other key to stop."
const wake_for_landing = "Wake up for the landing! Space to snooze, any other key to stop."
const too_late = "Too late to snooze. Any key but space stops it."

test "--wake sets the alarm for first light, and w turns it off and on" with scenarios {
  seat = each("", " --seat left", " --seat right")
  on_a_machine(() => {
    display = follow_log(cruising(), "--wake{seat}")
    expect display.alarm_row() == before_dawn
    display.press("w")
    expect display.alarm_row() == ""
    display.press("w")
    expect display.alarm_row() == before_dawn
  })
}

test "the alarm is for the landing if that comes first" with scenarios {
  on_a_machine(() => {
    display = follow_log(cruising(), "--wake", to: 45)
    expect display.shows("Sunrise is in")
    expect display.alarm_row() == "Alarm in 2 h 31 min, for the landing"
  })
}

test "a change of seat changes what the alarm is for" with scenarios {
  on_a_machine(() => {
    june = (cruising() + line_of(march("02:15"), 0.0, 37.55)).replace("03-01", "06-10")
    display = follow_log(june, "--seat left --wake")
    expect display.shows("Your left window")
    expect display.shows("Stay awake! Sunrise is in 37 min, on your side.")
    expect display.alarm_row() == "Alarm in 20 min, for the sunrise"

    display.press("m")
    expect display.shows("Your right window")
    expect display.shows("  Sunrise is in 37 min, across the aisle.")
    expect display.alarm_row() == "Alarm in 1 h 05 min, for the landing"

    display.press("m")
    expect display.shows("Stay awake! Sunrise is in 37 min, on the left.")
    expect display.alarm_row() == "Alarm in 20 min, for the sunrise"
  })
}

test "the alarm is at most 45 minutes before the sunrise" with scenarios {
  on_a_machine(() => {
    display = follow_log(line_of(march("02:00"), 0.0, 45.0), "--wake", from: 50, to: 10)
    expect display.alarm_row() == "Alarm in 1 h 13 min, for the sunrise"
  })
}

test "the alarm is never before the departure" with scenarios {
  on_a_machine(() => {
    display =
      follow_log(line_of(march("04:00"), 0.0, 10.0, 0.0), "--wake --depart 2031-03-01T05:10:00Z")
    expect display.alarm_row() == "Alarm in 1 h 10 min, for the sunrise"
  })
}

test "the alarm can't be set after the landing, even in a preview" with scenarios {
  on_a_machine(() => {
    display = open_display("--trip new-york-london --wake --depart {Clock.now() - 24h}")
    expect display.shows("Landed") and display.alarm_row() == ""
    display.press("\x1b[Dw")
    expect display.shows("Lands in") and display.alarm_row() == ""
  })
}

test "--wake goes by the log, even if the plan has landed or is about to" with scenarios {
  flown = each(5h, 6h)
  on_a_machine(() => {
    display = follow_log(cruising(), "--wake --depart {Clock.now() - flown}")
    expect display.alarm_row() == before_dawn
  })
}

test "t keeps my seat, and gives the alarm that the new trip would start with" with scenarios {
  on_a_machine(() => {
    options = "--seat right --wake"
    display = open_display("--trip new-york-london {options} --depart 2031-03-01T03:00:00Z")
    display.press("t")
    fresh = open_display("--trip london-singapore {options}")
    expect display.shows("London → Singapore") and display.shows("Your right window")
    expect display.alarm_row().starts_with("Alarm in") and display.alarm_row() == fresh.alarm_row()

    display.press("wt")
    expect display.shows("Los Angeles → Sydney") and display.alarm_row() == ""
  })
}

test "it rings at its time though the log is quiet, and then every 2 seconds" with scenarios {
  on_a_machine(() => {
    display = follow_log(cruising(), "--wake")
    report("02:44", 41.32)
    expect display.alarm_row() == "Alarm in 2 min, for the sunrise"
    wait(76s)
    expect display.alarm_row() == "Alarm in 1 min, for the sunrise" and display.bells() == 0
    wait(2s)
    expect display.alarm_row() == wake_for_sunrise and display.bells() == 1
    wait(20s)
    expect display.bells() == 11
  })
}

test "a key stops the bell and does nothing else, until I set it again" with scenarios {
  on_a_machine(() => {
    display = follow_log(cruising(), "--wake")
    without_alarm = open_display("route.csv --log log.csv")
    report("02:44", 41.32)
    report("02:46", 41.58)
    expect display.alarm_row() == wake_for_sunrise and display.bells() == 1
    expect display.shows("Stay awake! Sunrise is in 16 min, dead ahead.")

    display.press("z")
    expect display.screen().text().lines()[..13] == without_alarm.screen().text().lines()[..13]
    report("02:47", 41.71)
    wait(10s)
    expect display.alarm_row() == "" and display.bells() == 1

    display.press("w")
    expect display.alarm_row() == wake_for_sunrise and display.bells() == 2
    expect without_alarm.bells() == 0
  })
}

test "any key stops it but the space bar, and q, which quits" with scenarios {
  key = each(
    "w",
    "m",
    "t",
    "s",
    "Q",
    "\x00",
    "\r",
    "\t",
    "\x1b",
    "\x1b[C",
    "\x1bq",
    "\x03",
    "\x0c",
    "\x1a",
  )
  on_a_machine(() => {
    write_file("route.csv", "name,latitude,longitude\nHere,0,0\nThere,0,1\n")
    display = open_display("route.csv --wake")
    expect display.alarm_row() == wake_for_landing and display.bells() == 1
    display.press(key)
    wait(3s)
    expect display.alarm_row() == "" and display.bells() == 1
    expect not display.shows("Preview") and not display.shows("Your")

    display.press("w")
    expect display.bells() == 2
    display.press("q")
    expect display.process.exit_code() == 0
  })
}

test "nothing but a key stops it" with scenarios {
  on_a_machine(() => {
    display = follow_log(cruising(), "--wake")
    report("02:46", 41.58)
    display.press("\x1b[<0;5;5M\x1b[<0;5;5m\x1b[200~pasted\x1b[201~\x1b[I")
    display.process.resize(80, 24)
    report("03:10", 30.0)
    report("05:30", 50.0)
    move_clock(-24h)
    rung = display.bells()
    wait(4s)
    expect display.alarm_row() == wake_for_sunrise and display.bells() == rung + 2
  })
}

test "a preview neither rings the alarm nor keeps it from ringing" with scenarios {
  on_a_machine(() => {
    display = follow_log(cruising(), "--wake")
    display.press("s+++++")
    wait(3s)
    expect display.shows("Landed") and display.alarm_row() == before_dawn and display.bells() == 0
    display.press("ww")
    expect display.shows("Landed") and display.alarm_row() == before_dawn

    report("02:46", 41.58)
    expect display.alarm_row() == wake_for_sunrise and display.bells() == 1
    expect display.shows("02:46 UTC") and not display.shows("Preview")
  })
}

test "a stray line leaves the alarm alone, and a jump in the dark moves it" with scenarios {
  on_a_machine(() => {
    display = follow_log(cruising(), "--wake")
    report("00:13", 30.0)
    expect display.alarm_row() == before_dawn and display.shows("Skipped log line 14")
    expect display.shows("Origin → Destination") and display.shows("m seat  w alarm")
    expect display.shows("There's time to sleep") and display.shows("╯╰") and not display.shows("…")

    report("00:14", 30.13)
    expect display.shows("No sunrise")
    expect display.alarm_row() == "Alarm in 2 h 01 min, for the landing" and display.bells() == 0
  })
}

test "a jump to where the sun is up rings it, at the second line" with scenarios {
  on_a_machine(() => {
    display = follow_log(cruising(), "--wake", to: 110)
    report("00:13", 90.0)
    expect display.alarm_row() == before_dawn and display.bells() == 0
    report("00:14", 90.13)
    expect display.alarm_row() == wake_for_sunrise and display.bells() == 1
  })
}

test "a line from after the alarm's time rings it only if the dawn or the landing has come"
    with scenarios {
  (time, east, row, bells) = each(
    ("03:10", 44.7, wake_for_sunrise, 1),
    ("03:10", 30.0, "Alarm in 14 min, for the sunrise", 0),
    ("02:30", 50.0, wake_for_landing, 1),
  )

  on_a_machine(() => {
    display = follow_log(cruising(), "--wake")
    report(time, east)
    expect display.alarm_row() == row and display.bells() == bells
  })
}

test "a jump of the clock past the sunrise rings it, and so does one past the landing"
    with scenarios {
  (jump, seat, row) = each(
    (3h, "right", wake_for_sunrise),
    (8h, "right", wake_for_sunrise),
    (8h, "left", wake_for_landing),
  )

  on_a_machine(() => {
    log = "2031-01-10T05:40:00Z,52,-45,11000\n"
    write_file("log.csv", log)
    display = open_display("--trip new-york-london --log log.csv --wake --seat {seat}")
    expect display.alarm_row().starts_with("Alarm in")
    move_clock(jump)
    wait(300ms)
    expect display.alarm_row() == row and display.bells() == 1
  })
}

const no_sunrise = "No sunrise during the rest of this flight."

fn Display.has_row(self, text: Str) -> Bool {
  @screen().text().lines().any(row => row.trim() == text)
}

test "the advice doesn't say to sleep well while the alarm rings" with scenarios {
  on_a_machine(() => {
    display = follow_log(cruising(), "--wake", to: 30)
    expect display.has_row("{no_sunrise} Sleep well.")
    report("00:47", 26.11)
    expect display.alarm_row() == wake_for_landing and display.has_row(no_sunrise)
    display.press("z")
    expect display.has_row("{no_sunrise} Sleep well.")
  })
}

fn snoozing(minutes: Int, purpose: Str) -> Text {
  "Snoozing. Alarm in {minutes} min, for the {purpose}"
}

// Snoozes the alarm at 02:46, which is 16 minutes before the sunrise.
fn snoozed_at_first_light() -> Display {
  display = follow_log(cruising(), "--wake")
  report("02:46", 41.58)
  expect display.alarm_row() == wake_for_sunrise and display.bells() == 1
  display.press(" ")
  expect display.alarm_row() == "Snoozing. Alarm in 10 min, for the sunrise"
  display
}

test "the space bar snoozes it for 10 minutes by the time on board" with scenarios {
  on_a_machine(() => {
    display = snoozed_at_first_light()
    report("02:50:30", 42.165)
    wait(4s)
    expect display.alarm_row() == snoozing(6, "sunrise") and display.bells() == 1
    report("02:57", 43.01)
    expect display.alarm_row() == wake_for_sunrise and display.bells() == 2
  })
}

test "an alarm for the landing can be snoozed, and snoozed again" with scenarios {
  on_a_machine(() => {
    display = follow_log(cruising(), "--wake", to: 30)
    report("00:47", 26.11)
    display.press(" ")
    expect display.alarm_row() == snoozing(10, "landing") and display.bells() == 1
    expect display.has_row("{no_sunrise} Sleep well.")
    report("00:58", 27.54)
    expect display.alarm_row() == wake_for_landing and display.bells() == 2
    display.press(" ")
    expect display.alarm_row() == snoozing(10, "landing")
  })
}

test "the keys work as usual during a snooze, and only w ends it" with scenarios {
  on_a_machine(() => {
    display = snoozed_at_first_light()
    map = display.screen().text().lines()[1..11].join("\n")
    display.press("z")
    expect not display.shows(map) and display.alarm_row() == snoozing(10, "sunrise")
    display.press("m")
    expect display.shows("Your left window") and display.alarm_row() == snoozing(10, "sunrise")
    display.press(" ")
    expect display.alarm_row() == snoozing(10, "sunrise")

    // Nor does the space bar start the 10 minutes again.
    report("02:50:30", 42.165)
    display.press(" ")
    expect display.alarm_row() == snoozing(6, "sunrise")

    display.press("w")
    expect display.alarm_row() == ""
    report("02:57", 43.01)
    expect display.alarm_row() == "" and display.bells() == 1
  })
}

test "a snooze keeps its sunrise when I move across the aisle from it" with scenarios {
  on_a_machine(() => {
    june = (cruising() + line_of(march("02:36"), 0.0, 40.28)).replace("03-01", "06-10")
    display = follow_log(june, "--seat left --wake")
    display.press(" m")
    expect display.shows("across the aisle") and display.alarm_row() == snoozing(10, "sunrise")
    move_clock(10m)
    wait(300ms)
    expect display.alarm_row() == wake_for_sunrise
  })
}

test "the space bar does nothing when the alarm isn't ringing" with scenarios {
  on_a_machine(() => {
    display = follow_log(cruising(), "--wake")
    display.press(" ")
    expect display.alarm_row() == before_dawn
    report("02:46", 41.58)
    display.press("z")
    display.press(" ")
    expect display.alarm_row() == ""
    report("02:57", 43.01)
    expect display.alarm_row() == "" and display.bells() == 1
  })
}

test "a snooze counts down through a paused preview, and then ends it" with scenarios {
  on_a_machine(() => {
    move_clock(at("2031-03-01T00:00:00Z") - Clock.now())
    write_file("route.csv", "name,latitude,longitude\nWest,0,10\nEast,0,13.5\n")
    display = open_display("route.csv --wake")
    expect display.shows("Lands in 0:26:32") and display.alarm_row() == wake_for_landing
    display.press(" \x1b[C-")
    expect display.shows("Preview paused") and display.alarm_row() == snoozing(10, "landing")

    move_clock(9m + 55s)
    wait(4s)
    expect display.shows("Preview paused") and display.alarm_row() == snoozing(1, "landing")
    expect display.bells() == 1
    wait(2s)
    expect display.alarm_row() == wake_for_landing and display.bells() == 2
    expect display.shows("00:10 UTC") and not display.shows("Preview")
  })
}

test "t ends a snooze, and gives the alarm that the new trip would start with" with scenarios {
  on_a_machine(() => {
    move_clock(at("2027-01-10T08:10:00Z") - Clock.now())
    display = open_display("--trip new-york-london --wake --depart 2027-01-10T03:00:00Z")
    expect display.shows("Sunrise is in 17 min") and display.alarm_row() == wake_for_sunrise
    display.press(" ")
    expect display.alarm_row() == snoozing(10, "sunrise")
    display.press("t")
    fresh = open_display("--trip london-singapore --wake")
    expect display.alarm_row().starts_with("Alarm in") and display.alarm_row() == fresh.alarm_row()
  })
}

test "a snooze that would last until the sunrise ends a minute before it" with scenarios {
  on_a_machine(() => {
    display = snoozed_at_first_light()
    report("02:57", 43.01)
    display.press(" ")
    expect display.shows("Sunrise is in 5 min") and display.alarm_row() == snoozing(4, "sunrise")
    report("03:01", 43.53)
    last_call = "Wake up for the sunrise! {too_late}"
    expect display.shows("Sunrise is in 1 min") and display.alarm_row() == last_call

    // There's no time left for another.
    rung = display.bells()
    display.press(" ")
    wait(2s)
    expect display.alarm_row() == last_call and display.bells() == rung + 1
  })
}

test "and so does one that would last until the landing" with scenarios {
  on_a_machine(() => {
    display = follow_log(cruising(), "--wake", to: 30)
    report("01:12", 29.36)
    display.press(" ")
    expect display.shows("Lands in 0:04:5") and display.alarm_row() == snoozing(4, "landing")
    move_clock(4m)
    wait(300ms)
    expect display.shows("Lands in 0:00:5")
    expect display.alarm_row() == "Wake up for the landing! {too_late}"
  })
}

test "the row offers a snooze just while the space bar would give one" with scenarios {
  on_a_machine(() => {
    display = snoozed_at_first_light()
    report("03:00:30", 43.465)
    expect display.alarm_row() == "Wake up for the sunrise! {too_late}"
    display.press(" ")
    expect display.alarm_row() == "Wake up for the sunrise! {too_late}"

    report("03:03", 43.79)
    expect display.alarm_row() == wake_for_sunrise
    display.press(" ")
    expect display.alarm_row() == snoozing(10, "sunrise")
  })
}

test "a jump during a snooze rings it only if the sun is up or we've landed" with scenarios {
  (east, row, bells) = each(
    (48.0, wake_for_sunrise, 2),
    (30.0, snoozing(8, "sunrise"), 1),
    (40.0, snoozing(8, "sunrise"), 1),
  )

  on_a_machine(() => {
    display = snoozed_at_first_light()
    report("02:47:30", east)
    expect display.shows("Skipped log line 15") and display.alarm_row() == snoozing(10, "sunrise")
    report("02:48:30", east + 0.13)
    expect display.alarm_row() == row and display.bells() == bells
  })
}

test "a jump to the destination rings a snooze, and the next one has 10 minutes" with scenarios {
  on_a_machine(() => {
    display = follow_log(cruising(), "--wake", to: 30)
    report("00:47", 26.11)
    display.press(" ")
    report("00:48", 30.0)
    report("00:49", 30.0)
    expect display.shows("Landed") and display.alarm_row() == wake_for_landing

    display.press(" ")
    report("00:54:30", 30.0)
    expect display.alarm_row() == snoozing(5, "landing") and display.bells() == 2
    move_clock(5m)
    wait(300ms)
    expect display.alarm_row() == wake_for_landing and display.bells() == 3
  })
}

test "a snooze that starts once the sun is up has its 10 minutes" with scenarios {
  on_a_machine(() => {
    display = follow_log(cruising(), "--wake")
    report("03:10", 44.7)
    display.press(" ")
    report("03:15:30", 45.415)
    expect display.alarm_row() == snoozing(5, "sunrise") and display.bells() == 1
    report("03:21", 46.13)
    expect display.alarm_row() == wake_for_sunrise and display.bells() == 2
  })
}

test "a snooze still rings within 10 minutes if the time on board is set back" with scenarios {
  is_log_emptied = each(false, true)
  on_a_machine(() => {
    display = snoozed_at_first_light()
    if is_log_emptied { write_file("log.csv", "") } else { move_clock(-24h) }
    wait(2s)
    expect display.alarm_row() == snoozing(10, "sunrise") and display.bells() == 1
    move_clock(10m)
    wait(300ms)
    expect display.alarm_row() == wake_for_sunrise and display.bells() == 2
  })
}

test "it rings at once after a suspension, though a line was written meanwhile" with scenarios {
  on_a_machine(() => {
    move_clock(at("2027-01-09T14:18:29Z") - Clock.now())
    first = "2027-01-09T14:18:29Z,0,-134.65,11000\n"
    display = follow_log(first, "--wake", from: -145, to: -105)
    expect display.alarm_row() == "Alarm in 3 min, for the sunrise"

    display.process.signal(:stop)
    wait(30s)
    write_file("log.csv", "{first}2027-01-09T14:18:59Z,0,-134.584,11000\n")
    wait(20m + 30s)
    display.process.signal(:cont)
    wait(100ms)
    expect display.alarm_row() == wake_for_sunrise and display.bells() == 1
    expect display.shows("14:39 UTC") and not display.shows("Following a recorded log")
  })
}

// Waits at the gate through the sunset, which is at 17:33, with a line a minute.
fn waiting_until(minute: Int, to: Int) -> Display {
  display = follow_log(line_of(march("17:30"), 0.0, 10.0, 0.0), "--wake", to: to)
  for passed in 31..=minute { report("17:{passed}", 10.0, altitude: 0.0) }
  display
}

test "waiting at the gate through the sunset never rings it" with scenarios {
  to = each(110, 50)
  on_a_machine(() => {
    display = waiting_until(45, to)
    expect display.bells() == 0 and display.alarm_row().starts_with("Alarm in")
  })
}

test "the advice tells of the sun that a climb at dusk brings back, and the alarm goes on"
    with scenarios {
  (to, row) = each(
    (110, "Alarm in 7 h 22 min, for the sunrise"),
    (50, "Alarm in 4 h 34 min, for the landing"),
  )

  on_a_machine(() => {
    display = waiting_until(37, to)
    expect display.shows("Stay awake! Sunrise is in 1 min, behind us.")
    expect display.shows("│ Sunrise behind us") and display.alarm_row() == row
  })
}

test "so it does on an invented trip that leaves at dusk" with scenarios {
  on_a_machine(() => {
    move_clock(at("2027-06-10T00:00:00Z") - Clock.now())
    display = open_display("--trip new-york-london --wake --depart 2027-06-10T00:29:00Z")
    expect display.alarm_row() == "Alarm in 4 h 11 min, for the sunrise"
    move_clock(at("2027-06-10T04:10:00Z") - Clock.now())
    wait(1s)
    expect display.alarm_row() == "Alarm in 1 min, for the sunrise" and display.bells() == 0
    wait(58s)
    expect display.alarm_row() == wake_for_sunrise and display.shows("Sunrise is in 36 min")
  })
}

const round_trip = [(0.0, 10.0), (0.0, 20.0), (0.0, 10.0)]

test "circling on the way out uses up none of a round trip" with scenarios {
  circles = each(3, 1)
  takeoff = march("03:10") - 8m * circles
  var log = lines_between(takeoff, takeoff + 30m, (0.0, 10.0), altitude: 0.0, climb: 650.0)
  for k in 1..=8 * circles {
    angle = F64(45 * k).to_radians()
    log.add(line_of(takeoff + 30m + 1m * k, 0.17 * (1.0 - angle.cos()), 13.9 + 0.17 * angle.sin()))
  }

  on_a_machine(() => {
    log.add(lines_between(march("03:41"), march("04:06"), (0.0, 14.03)))
    display = follow_route(round_trip, log)
    expect display.shows(" 1,414 km to go") and display.shows("Lands in 1:37:51")
    expect display.shows("Sunrise is in 39 min")
    expect display.alarm_row() == "Alarm in 11 min, for the sunrise"

    log.add(lines_between(march("04:07"), march("04:20"), (0.0, 17.41)))
    expect follow_route(round_trip, log).shows(" 1,212 km to go")
    log.add(lines_between(march("04:21"), march("04:26"), (0.0, 19.23)))
    log.add(lines_between(march("04:27"), march("04:48"), (0.0, 19.99), (0.0, -0.13)))
    expect follow_route(round_trip, log).shows(" 807 km to go")
  })
}

const zigzag = [(0.0, 10.0), (0.0, 20.0), (0.4, 10.0), (0.4, 20.0)]

test "a log that misses the start is on the leg that it follows" with scenarios {
  takeoff = march("00:00") - 42m
  before = each("", lines_between(takeoff, takeoff + 30m, (0.0, 10.0), altitude: 0.0, climb: 650.0))
  on_a_machine(() => {
    display =
      follow_route(zigzag, before + lines_between(march("02:00"), march("02:30"), (0.4, 11.0)))
    expect display.shows("Lands in 0:39:14") and display.shows(" 567 km to go")
    expect display.shows(no_sunrise) and display.alarm_row() == "Alarm in 10 min, for the landing"
  })
}

test "that may be the first leg, and an aircraft that only drifts stays on its own" with scenarios {
  (log, left) = each(
    (lines_between(march("02:00"), march("02:30"), (0.0, 11.0)), "2,792"),
    (
      lines_between(
        march("02:00"),
        march("02:30"),
        (0.0, 10.0),
        (0.01, 0.13),
        altitude: 0.0,
        climb: 650.0,
      ),
      "2,904",
    ),
  )

  on_a_machine(() => { expect follow_route(zigzag, log).shows(" {left} km to go") })
}

const right_angle = [(0.0, 10.0), (0.0, 20.0), (10.0, 20.0)]

fn Display.lands_near(self, left: Duration) -> Bool {
  (_, some(rest)) = @screen().text().cut_text("Lands in ") else return false
  parts = rest[..7].split(':').filter_map(part => part.to_int())
  (1h * parts[0] + 1m * parts[1] + 1s * parts[2] - left).abs() <= 2m
}

test "a turn in a silence doesn't change the speed, whether or not we cut it" with scenarios {
  time = march(each("03:24", "03:16"))
  on_a_machine(() => {
    log = lines_between(march("02:30"), march("02:56"), (0.0, 14.8)) + line_of(time, 1.82, 20.0)
    display = follow_route(right_angle, log)
    expect display.lands_near(1h + 2m + 55s) and display.shows(no_sunrise)
    expect display.alarm_row().ends_with("for the landing")
  })
}

test "nor does one in a log that has a line every 10 minutes" with scenarios {
  places = [(0.0, 15.45), (0.0, 16.75), (0.0, 18.05), (0.0, 19.35), (0.65, 20.0)]
  log = List.filled_by(5, i => line_of(march("02:35") + 10m * i, places[i].0, places[i].1)).join("")
  on_a_machine(() => {
    expect follow_route(right_angle, log).lands_near(1h + 11m + 55s)
  })
}

test "nor does the far end of a round trip" with scenarios {
  out = lines_between(march("02:20"), march("02:52"), (0.0, 14.8))
  back = lines_between(march("03:14"), march("03:19"), (0.0, 18.18), (0.0, -0.13))
  on_a_machine(() => {
    display = follow_route(round_trip, out + back)
    expect display.shows(" 837 km to go") and display.shows(no_sunrise)
    expect display.lands_near(57m + 55s)
  })
}

test "an aircraft that really is slow is still taken to be" with scenarios {
  before = lines_between(march("02:30"), march("02:56"), (0.0, 12.0), (0.0, 0.09))
  on_a_machine(() => {
    display = follow_route(right_angle, before + line_of(march("03:24"), 0.0, 16.86))
    expect display.shows("Lands in 2:26:00")
  })
}
