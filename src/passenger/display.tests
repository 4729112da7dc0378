// The display as a passenger uses it, running on a simulated machine. The tests in this folder
// share it.
import extra/tui
import server/scenarios { HostProcess, read_file, start_command, wait, write_file }
import ../log_lines { line_of, march }
import ../main
import ../samples { route_file }

pub const before_dawn = "Alarm in 2 h 34 min, for the sunrise"
pub const wake_for_sunrise = "Wake up for the sunrise! Space to snooze, any other key to stop."
pub const wake_for_landing = "Wake up for the landing! Space to snooze, any other key to stop."
pub const too_late = "Too late to snooze. Any key but space stops it."
pub const no_sunrise = "No sunrise during the rest of this flight."

pub data Display { process: HostProcess }

pub fn on_a_machine(scene: fn()) {
  run_as_written()
  scenarios.run(main.main, autostart: false, scene: scene)
}

pub fn open_display(arguments: Str) -> Display {
  process = start_command(arguments, has_terminal: true)
  wait(100ms)
  Display { process }
}

// Returns a route along the equator, between two longitudes.
pub fn equator(from: F64 = 10.0, to: F64 = 50.0) -> List<(F64, F64)> { [(0.0, from), (0.0, to)] }

// Opens the display on a log that begins with these lines.
pub fn follow_log(log: Str, route: [(F64, F64)] = equator(), options: Str = "--wake") -> Display {
  write_file("route.csv", route_file(route))
  write_file("log.csv", log)
  open_display("route.csv --log log.csv {options}")
}

// Adds a line to the log, and waits until it has been read.
pub fn report(time: Str, east: F64, altitude: F64 = 11_000.0) {
  log = read_file("log.csv") else panic("there's no log")
  write_file("log.csv", log + line_of(march(time), 0.0, east, altitude))
  wait(1s)
}

pub fn Display.press(self, keys: Str) {
  @process.type_text(keys)
  wait(100ms)
}

pub fn Display.screen(self) -> tui.Frame {
  var pane = tui.Pane.new(80, 24, 0)
  _ = pane.push(@process.terminal_output().bytes)
  pane.frame(0)
}

pub fn Display.shows(self, text: Str) -> Bool { @screen().text().contains(text) }

pub fn Display.has_row(self, text: Str) -> Bool {
  @screen().text().lines().any(row => row.trim() == text)
}

// It's empty if there's no such row.
pub fn Display.alarm_row(self) -> Text {
  text = @screen().text()
  rows = text.lines().filter(line => line.contains("Alarm") or line.contains("Wake"))
  rows.map(row => row.trim()).join("\n")
}

pub fn Display.bells(self) -> Int { @process.terminal_output().count("\x07") }
