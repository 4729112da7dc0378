// These tests run the real main on a fake terminal. Time is simulated, so waiting takes no time.
import clock { FakeClock }
import sockets { FakeSignals }
import system { FakeDisk, FakeEnv, FakeLog, FakeStdin, FakeStdout }
import tasks
import unix { FakeTerminal }
import ./log_lines { cruising, lines_between, march }
import ./samples { at }

fn disk_with_route() -> FakeDisk {
  var disk = FakeDisk.new()
  disk.write_file("route.csv", "name,latitude,longitude\nTokyo,35.6,139.8\nSeattle,47.4,-122.3\n")
  disk
}

with Env = FakeEnv { vars: Map(), arguments: ["route.csv"] },
  Fs, Disk, FileInfo, FileControl = disk_with_route(),
  Log = FakeLog.new(),
  Signals = FakeSignals.new(),
  Stdin = FakeStdin { input: [], stays_open: true },
  Stdout, Console = FakeStdout.new(),
  Terminal = FakeTerminal.new()

// Flies the equator from 10°E to 50°E, and returns what's drawn before a countdown has ticked.
fn west_to_east(log: Str, options: [Text] = []) -> Text {
  run_as_written()
  Fs.write_file("route.csv", "name,latitude,longitude\nWest,0,10\nEast,0,50\n")
  Fs.write_file("log.csv", log)
  Env.arguments = ["route.csv"]
  if not log.is_empty() { Env.arguments.extend(["--log", "log.csv"]) }
  Env.arguments.extend(options)
  Stdin.after(500ms, "q")
  expect main() == 0
  Stdout.out.utf8_lossy()
}

// The terminal

test "q quits, and the terminal is put back" {
  // If the q were lost, the program would rightly keep running.
  run_as_written()
  Stdin.after(2s, "q")
  expect main() == 0 and Terminal.mode is :normal
  expect Stdout.out.contains("Tokyo → Seattle")
}

test "Ctrl-C isn't a success" {
  run_as_written()
  Stdin.after(1s, "\x03")
  expect main() == 130
}

test "the terminal is put back after SIGTERM" {
  run_as_written()  // If the signal were lost, the program would rightly keep running.
  Signals.after(1s, :term)
  _ = main()
  expect Terminal.mode is :normal and Signals.exit_signal == :term
}

test "the program says so if there's no terminal" {
  Terminal.attached = false
  expect main() == 1 and Log.lines.any(line => line.contains("can't use the terminal"))
}

// The options and the files

test "a mistake in the route is reported with its file and line" {
  run_as_written()
  Fs.write_file("route.csv", "name,latitude,longitude\nTokyo,135.6,139.8\n")
  expect main() == 1
  expect Log.lines == ["sunrise: route.csv: latitude: must be from -90 to 90, on line 2"]
}

test "the flight goes on by the clock" {
  run_as_written()
  Env.arguments = ["route.csv", "--speed", "1000"]
  Stdin.after(2m, "q")
  expect main() == 0 and Stdout.out.contains("Lands in 7:42:")
}

test "the aircraft flies at the height that's given, from the time that's given" {
  run_as_written()
  Env.arguments = ["route.csv", "--altitude", "3000", "--depart", "{Clock.now() - 1h}"]
  Stdin.after(1s, "q")
  expect main() == 0 and Stdout.out.contains("  3,000 m  ")
}

test "a number that's out of range, or a time with no offset, is refused" {
  (option, value) =
    each(("--speed", "0"), ("--altitude", "99000"), ("--depart", "2027-01-09T10:00"))
  Env.arguments = ["route.csv", option, value]
  expect main() == 2 and Log.lines[0].contains(option)
}

test "with no route, it flies an invented trip into a sunrise" {
  run_as_written()
  Env.arguments = []
  Stdin.after(1s, "q")
  expect main() == 0 and Stdout.out.contains("Sunrise is in")
}

test "a trip can be chosen, with a departure and landmarks of one's own" {
  run_as_written()
  Fs.write_file("sights.csv", "name,latitude,longitude\nThe Titanic,50.5,-40\n")
  Env.arguments = [
    "--trip", "new-york-london", "--landmarks", "sights.csv", "--depart", "2090-01-09T23:00:00Z",
  ]
  Stdin.after(1s, "q")
  expect main() == 0 and Stdout.out.contains("New York → London")
  expect Stdout.out.contains("The Titanic") and not Stdout.out.contains("Cape Cod")
}

test "a route and a trip together are refused" {
  run_as_written()
  Env.arguments = ["route.csv", "--trip", "new-york-london"]
  expect main() == 2 and Log.lines[0].contains("not both")
}

test "a log needs a route" {
  run_as_written()
  Env.arguments = ["--log", "log.csv"]
  expect main() == 2 and Log.lines[0].contains("--log needs")
}

test "--seat says where I sit" {
  side = each("left", "right")
  expect west_to_east("", ["--seat", side]).contains("Your {side} window")
}

test "a seat in the middle is refused" {
  Env.arguments = ["route.csv", "--seat", "middle"]
  expect main() == 2 and Log.lines[0].contains("--seat")
}

// Which lines of a log are believed

test "a log is followed from before it exists, through a bad line and a silence" {
  run_as_written()
  Env.arguments = ["route.csv", "--log", "log.csv"]
  Stdin.after(5m, "q")
  fix = "{Clock.now() + 10s},51,-179.5,10500\n"
  (exit_code, _) = tasks.all(
    () => main(),
    () => {
      _ = tasks.sleep(10s)
      expect Stdout.out.contains("Can't read the log") and Stdout.out.contains("No position yet")
      Fs.write_file("log.csv", fix)
      _ = tasks.sleep(10s)
      expect Stdout.out.contains("51.0°N 179.5°W") and Stdout.out.contains("Following the log")
      Fs.write_file("log.csv", "{fix}oops\n")
    },
  )

  expect exit_code == 0 and Stdout.out.contains("Skipped log line 2: expected time,")
  expect Stdout.out.contains("Estimated, no position for 3 min")
}

test "a receiver that has no position moves neither the aircraft nor the clock" {
  shown = west_to_east("{cruising()}2031-03-01T05:00:00Z,0,0,0\n2031-03-01T05:01:00Z,0.0,0.0,0\n")
  expect shown.contains("2031-03-01 00:12 UTC") and shown.contains("0.0°N 21.6°E")
  expect shown.contains("Skipped log line 15 and 1 more: the receiver has no position")
}

test "one wrong digit in the log doesn't cancel the sunrise" {
  is_wrong = each(false, true)
  north = if is_wrong { 1 } else { 0 }
  shown = west_to_east(cruising().replace("{march("00:09")},0,", "{march("00:09")},{north},"))
  expect shown.contains("Lands in 3:38:46")
  expect shown.contains("There's time to sleep. Sunrise is in 2 h 50 min, dead ahead.")
  expect shown.contains("Skipped log line 10: no aircraft could have got there") == is_wrong
}

// In a minute, an aircraft can go 26 km, or 31 km if it's planned at 1,200 km/h, and 3,300 m down.
test "a line moves the aircraft only if it's within reach" {
  (east, altitude, speed, is_taken) = each(
    (21.79, 11_000, 880, true),
    (21.80, 11_000, 880, false),
    (21.80, 11_000, 1200, true),
    (21.69, 7700, 880, true),
    (21.69, 7699, 880, false),
  )

  shown =
    west_to_east("{cruising()}2031-03-01T00:13:00Z,0,{east},{altitude}\n", ["--speed", "{speed}"])
  expect shown.contains(if is_taken { "00:13 UTC" } else { "00:12 UTC" })
  expect shown.contains("Skipped log line 14: no aircraft could have got there") == not is_taken
}

test "it takes two lines in a row to put the aircraft somewhere else, at the planned speed" {
  again = "2031-03-01T00:14:00Z,0,30.13,11000\n"
  (rest, east, left) =
    each(("", 21.6, "3:38:46"), (again, 30.1, "2:30:39"), ("x\n{again}", 21.6, "3:38:46"))
  shown = west_to_east("{cruising()}2031-03-01T00:13:00Z,0,30,11000\n{rest}")
  expect shown.contains("0.0°N {east}°E") and shown.contains("Lands in {left}")
}

test "a line that's just over the date line is within reach" {
  run_as_written()
  Fs.write_file("route.csv", "name,latitude,longitude\nWest,0,170\nEast,0,-170\n")
  Fs.write_file(
    "log.csv",
    "2031-03-01T00:00:00Z,0,179.95,11000\n2031-03-01T00:01:00Z,0,-179.92,11000\n",
  )
  Env.arguments = ["route.csv", "--log", "log.csv"]
  Stdin.after(500ms, "q")
  expect main() == 0 and Stdout.out.contains("0.0°N 179.9°W") and not Stdout.out.contains("Skipped")
}

// Before the departure

test "an aircraft that's logged at the gate waits for its departure, and has that flight's sunrise" {
  run_as_written()
  Fs.write_file("log.csv", "2090-01-09T23:00:00Z,40.64,-73.78,4\n")
  Env.arguments = [
    "--trip", "new-york-london", "--depart", "2090-01-10T02:00:00Z", "--log", "log.csv",
  ]
  Stdin.after(1s, "q")
  expect main() == 0 and Stdout.out.contains("Departs in 3:00:00")
  expect Stdout.out.contains("Sunrise is in")
}

test "without --depart, a recording that's at the gate doesn't wait for today" {
  run_as_written()
  Fs.write_file("log.csv", "{Clock.now() - 48h},35.6,139.8,4\n")
  Env.arguments =
    each(["route.csv", "--log", "log.csv"], ["--trip", "tokyo-seattle", "--log", "log.csv"])
  Stdin.after(1s, "q")
  expect main() == 0 and Stdout.out.contains("Lands in") and not Stdout.out.contains("Departs")
}

// If it waited for today, the flight wouldn't be over, and the log would be taken to be live.
test "without --depart, an aircraft at the gate is leaving at its line's time"
    with Clock = FakeClock { ms: at("2027-01-09T12:00:00Z").ms() } {
  shown = west_to_east("2026-12-01T12:00:00Z,0,10,0\n")
  expect shown.contains("2026-12-01 12:00 UTC") and shown.contains("Lands in 5:03:16")
  expect shown.contains("Following a recorded log")
}

test "before the departure, the advice is about the sky when we leave" {
  (time, sky) = each(
    ("09:00", "The sun will be up when we leave."),
    ("19:00", "It will be dark when we leave."),
  )
  log = each("", "2031-03-01T01:00:00Z,0,10,0\n")
  shown = west_to_east(log, ["--depart", "2031-03-01T{time}:00Z"])
  expect shown.contains("No sunrise during this flight. {sky}")
}

// The logged speed and height

// The peak is 367 km from the route. The horizon is 362 km away, and 374 km from the plan's height.
test "an aircraft that has come down over 700 m isn't promised what it would have to climb for" {
  (altitude, is_promised) = each((10_299, false), (10_300, true))
  Fs.write_file("sights.csv", "name,latitude,longitude\nPeak,3.3,45\n")
  log = "2031-03-01T12:00:00Z,0,40,11000\n2031-03-01T12:02:00Z,0,40.25,{altitude}\n"
  expect west_to_east(log, ["--landmarks", "sights.csv"]).contains("Peak") == is_promised
}

test "a silence of over 30 minutes isn't level flight" {
  (time, left) = each(("12:31:00", "3:32:17"), ("12:30:01", "3:32:17"), ("12:30:00", "7:00:00"))
  log = "2031-03-01T12:00:00Z,0,20,11000\n2031-03-01T{time}Z,0,22,11000\n"
  expect west_to_east(log).contains("Lands in {left}")
}

test "a low level-off after takeoff doesn't double the flight" {
  (first_east, planned_height, left) =
    each((10.2, 11_000, "4:55:22"), (10.2, 3600, "9:16:34"), (40.2, 11_000, "2:08:00"))
  log = lines_between(march("00:00"), march("00:12"), (0.0, first_east), (0.0, 0.07), 1800.0)
  expect west_to_east(log, ["--altitude", "{planned_height}"]).contains("Lands in {left}")
}

// These are 133 and 167 km/h.
test "level flight that's too slow to be flying doesn't replace the plan" {
  (step, left) = each((0.02, "3:45:37"), (0.025, "19:48:00"))
  log = lines_between(march("00:00"), march("00:12"), (0.0, 20.0), (0.0, step))
  expect west_to_east(log).contains("Lands in {left}")
}
