// sunrise
//
// Reads the command line and the files that it names, and shows the flight until the user quits.
import cli
import io
import screen_io { ScreenIo }
import system
import terminal
import extra/term_ui as ui
import ./app { App, Plan }
import ./flight { Altitude, Cruise, Speed, airliner }
import ./light { Look }
import ./log_file { LogFile }
import ./places { Place }
import ./route { Route }
import ./seat { Seat }
import ./trips { Trip }
import ./view

// Shows what each side of an aircraft will see, and when.
data Options {
  route: cli.File?,  // a CSV file of the places to fly over, with name,latitude,longitude
  trip: Trip?,  // an invented trip to fly, in place of a route
  landmarks: cli.File?,  // a CSV file of the places to look out for, with the same columns
  log: cli.File?,  // a file of time,latitude,longitude,altitude lines to follow as it grows
  depart: Moment?,  // when it leaves, such as 2027-01-09T22:30:00+09:00, if that isn't now
  speed: Speed = airliner.speed,  // the ground speed in km/h
  altitude: Altitude = airliner.altitude,  // the cruising height in meters
  seat: Seat,  // the side that you sit on
  wake: Bool,  // set the alarm, for first light on your side or for the landing
}
  where route is none or trip is none, "give a ROUTE or a --trip, but not both",
    log is none or route is not none or trip is not none, "--log needs a ROUTE or a --trip"

Options is cli.Cli {
  route as "ROUTE",
  trip as "--trip",
  depart as "--depart TIME",
  speed as "--speed KMH",
  altitude as "--altitude METERS",
  seat as "--seat"
}

// How long the program has to finish after a signal such as SIGTERM.
const time_to_stop = 5s

const log_interval = 1s
const bell_interval = 2s

type State { app: App, log_file: LogFile }

type BadFile { message: LogLine }

fn bad_file(file: cli.File, problem: Str) -> BadFile {
  BadFile { message: "{file}: {system.unquoted_line(problem)}" }
}

fn load_route(file: cli.File) -> Route {
  text = io.read_text(file.path())
  route.parse(text) catch e { fail bad_file(file, "{e}") }
}

fn load_landmarks(file: cli.File) -> List<Place> {
  text = io.read_text(file.path())
  places.parse(text) catch e { fail bad_file(file, "{e}") }
}

fn load(options: Options) -> App {
  cruise = Cruise { speed: options.speed, altitude: options.altitude }
  landmarks = if options.landmarks is some(file) { load_landmarks(file) } else { trips.landmarks() }
  (departure, is_scheduled) = (options.depart else Clock.now(), options.depart is not none)
  if options.route is some(file) {
    return App.new(
      Plan { route: load_route(file), landmarks, cruise, departure, is_scheduled },
      options.seat,
    )
  }

  trip = options.trip else trips.choose(departure, cruise)
  App.new(
    Plan { route: trip.route(), trip, landmarks, cruise, departure, is_scheduled },
    options.seat,
  )
}

// The flight goes on whatever happens to the log, so a failure is shown, and the read is tried
// again.
fn read_log(edit state: State, path: Path) {
  var read_error: Text? = none
  state.log_file.catch_up(path) catch e { read_error = "{e}" }
  state.app.follow(state.log_file.log, read_error, Clock.now())
}

// Call this in each pass while the alarm rings. Its timers start again after a frame without them.
fn sound_bell() {
  (is_first, is_next) = (ui.after("first bell", 0s), ui.every("bell", bell_interval))
  if is_first or is_next { _ = ScreenIo.draw("\x07") }
}

// Takes over the terminal, runs the view until it ends, and then puts the terminal back.
fn run_on_screen(take app: App, log: Path?, sets_alarm: Bool) -> ui.Ending {
  var state = State { log_file: LogFile.new(app.plan.cruise.speed), app }
  if log is some(path) { read_log(edit state, path) }

  // This comes after the log, since by the plan alone the flight may be over, or the dawn be here.
  if sets_alarm { state.app.set_alarm(Clock.now()) }

  look: Look = if terminal.palette(:output) is :ansi256 | :true_color { :colored } else { :shaded }
  (ending, received) = terminal.full_screen(time_to_stop, screen => with ScreenIo = screen.io() {
    ui.run(edit state, (edit draft, edit provider) => with ui.View = edit provider {
      if log is some(path) and ui.every("log", log_interval) { read_log(edit draft, path) }
      view.show(edit draft.app, Clock.now(), look)
      if draft.app.alarm is :ringing(_) { sound_bell() }
    })
  })

  // If a signal stopped the program, it exits by that signal once main has returned.
  if received is some(signal) { Signals.exit_with_signal(signal) }
  ending
}

pub fn main() -> u8 {
  options = cli.read<Options>("sunrise") catch e { return cli.report(e) }
  app = load(options) catch e {
    return match e {
      BadFile(problem) => io.report(1, "sunrise: {problem.message}")
      io.Error(problem) => io.report(1, "sunrise: {problem}")
    }
  }

  ending = run_on_screen(app, options.log?.path(), options.wake) catch e {
    return io.report(1, "sunrise: can't use the terminal: {e}")
  }

  match ending {
    :quit => 0
    :interrupted => 130  // as a shell reports Ctrl-C
  }
}
