// The state of the display, and what the passenger can do to it. This module knows nothing about
// the screen. `wall` is always the time on the computer's clock.
import ./advice { Advice }
import ./alarm { Alarm }
import ./flight { Cruise, Flight }
import ./forecast { Forecast }
import ./globe { Point }
import ./places { Place }
import ./position_log { PositionLog }
import ./preview { Pace, Preview }
import ./projection { Zoom }
import ./rejoin
import ./route { Route }
import ./seat { Seat }
import ./tracking { Tracking }
import ./trips { Trip }

// A jump to an event stops this long before it, so that it can be watched.
const lead_time = 5s

// `trip` is the invented trip that the route belongs to, if it does. A departure that isn't
// scheduled is just when the display was started, which says nothing about a flight in a log.
pub data Plan {
  route: Route,
  trip: Trip? = none,
  landmarks: List<Place>,
  cruise: Cruise,
  departure: Moment,
  is_scheduled: Bool = true,
}

// The state is copied for every event, so its large parts are Frozen.
pub type App {
  pub readonly plan: Frozen<Plan>,
  pub readonly forecast: Frozen<Forecast>,
  pub readonly tracking: Tracking? = none,  // none if there's no log to follow
  pub readonly preview: Preview? = none,
  pub readonly seat: Seat = none,
  pub readonly alarm: Alarm = :off,
  pub zoom: Zoom = :route,
}
  // The forecast is never out of date.
  claim flight.is_same(@forecast.flight, @plan.flight_by(@tracking))
  claim identical(@forecast.landmarks, @plan.landmarks)
  claim if @tracking?.log.latest is some(fix) {
    rejoin.goes_on_from(@forecast.flight, fix, @plan.route, @plan.scheduled())
  }

fn Plan.flight(self) -> Flight { Flight.planned(@route, @departure, @cruise) }

fn Plan.scheduled(self) -> Moment? {
  if @is_scheduled { @departure } else { none }
}

fn Plan.rest_of_flight(self, log: PositionLog) -> Flight? {
  rejoin.rest_of_flight(@route, @cruise, log, @scheduled())
}

spec fn Plan.flight_by(self, logged: Tracking?) -> Flight {
  if logged is some(found) and @rest_of_flight(found.log) is some(rest) { rest } else { @flight() }
}

pub fn App.new(take plan: Plan, seat: Seat = none) -> App {
  // A longitude jumps at the date line, so no time is worked out from one.
  claim globe.longitude never called

  forecast = Forecast.new(plan.flight(), plan.landmarks)
  App { plan: Frozen.of(plan), forecast: Frozen.of(forecast), seat }
}

// Takes in what the log says so far, and why the rest of it can't be read, if it can't. Until the
// log has a fix, the plan is flown by the clock.
pub fn App.follow(edit self, log: PositionLog, read_error: Text?, wall: Moment) {
  claim @tracking is some(logged) and identical(logged.log, log)
  claim globe.longitude never called
  claim @has_updated_alarm(old @alarm, wall)

  // A suspension never sets the time on board back. Only a line that's ahead of it moves it at all,
  // so a live log stays live, and a recording runs on.
  claim @tracking?.read_at == wall
  claim if old @tracking is some(before)
      and wall - before.read_at > 3s
      and before.log.latest is not none
      and log.latest is some(fix) {
    @time_on_board(wall) == (old self).time_on_board(wall)
      or @time_on_board(wall) == max((old self).time_on_board(wall), fix.time)
  }

  // A log that's replaced may end with the same fix, and still give another course.
  expected = @plan.rest_of_flight(log) else @plan.flight()
  if expected != @forecast.flight {
    @forecast = Frozen.of(Forecast.new(expected, @plan.landmarks))
  }

  previous = @tracking.take() else Tracking { read_at: wall }
  @tracking = previous.after_read(log, read_error, expected.arrival, wall)
  @update_alarm(wall)
}

// Returns the way from the origin to where the forecast starts.
pub fn App.trail(self) -> List<Point> {
  logged = @tracking else return []
  [@plan.route.origin().point] + logged.log.history.trail.map(fix => fix.position)
}

pub fn App.advice_at(self, now: Moment) -> Advice {
  advice.at(@forecast, now, @tracking?.log.history.recent else [])
}

// Returns the time on board.
pub fn App.now(self, wall: Moment) -> Moment { wall + (@tracking?.clock_offset else 0s) }

// Returns the moment that the screen describes.
pub fn App.shown_time(self, wall: Moment) -> Moment {
  if @preview is some(preview) { preview.time_at(@forecast.flight, wall) } else { @now(wall) }
}

pub fn App.pace(self) -> Pace { @preview?.pace else :real }

pub fn App.set_pace(edit self, pace: Pace, wall: Moment) {
  claim identical(@alarm, old @alarm)

  @preview = Preview { time: @shown_time(wall), since: wall, pace }
}

pub fn App.look_by(edit self, step: Duration, wall: Moment) {
  claim identical(@alarm, old @alarm)

  time = @forecast.flight.nearest_time(@shown_time(wall)) + step
  @preview = Preview { time, since: wall, pace: @pace() }
}

pub fn App.look_at_next_sun(edit self, wall: Moment) {
  claim identical(@alarm, old @alarm)

  @look_at_next(@forecast.sun_events.map(event => event.time), wall)
}

pub fn App.look_at_next_landmark(edit self, wall: Moment) {
  claim identical(@alarm, old @alarm)

  @look_at_next(@forecast.sightings.map(sighting => sighting.first), wall)
}

fn App.look_at_next(edit self, times: [Moment], wall: Moment) {
  claim identical(@alarm, old @alarm)

  shown = @forecast.flight.nearest_time(@shown_time(wall))
  next = times.filter(time => time - lead_time > shown).min() else return

  // A faster pace would rush past the event.
  @preview = Preview { time: next - lead_time, since: wall, pace: :real }
}

pub fn App.return_to_now(edit self) {
  claim identical(@alarm, old @alarm)

  @preview = none
}

pub fn App.change_seat(edit self, wall: Moment) {
  claim @has_updated_alarm(old @alarm, wall)

  @seat = seat.next(@seat)
  @update_alarm(wall)
}

pub fn App.set_alarm(edit self, wall: Moment) {
  claim identical(@alarm, alarm.start(@forecast, @seat, @time_on_board(wall)))

  @put_alarm(alarm.start(@forecast, @seat, @now(wall)))
}

pub fn App.snooze_alarm(edit self, wall: Moment) {
  claim identical(@alarm, (old @alarm).snooze(@forecast, @time_on_board(wall)))

  @put_alarm(@alarm.snooze(@forecast, @now(wall)))
}

pub fn App.turn_alarm_off(edit self) { @alarm = :off }

// Moves the alarm with the forecast, and rings it if its time has come.
pub fn App.update_alarm(edit self, wall: Moment) {
  claim @has_updated_alarm(old @alarm, wall)
  claim if @alarm is :ringing(_) { @preview is none }

  @put_alarm(@alarm.updated(@forecast, @seat, @now(wall)))
}

// The alarm goes by the time on board, which no preview has a part in.
spec fn App.has_updated_alarm(self, before: Alarm, wall: Moment) -> Bool {
  identical(@alarm, before.updated(@forecast, @seat, @time_on_board(wall)))
}

spec fn App.time_on_board(self, wall: Moment) -> Moment {
  if @tracking is some(logged) { wall + logged.clock_offset } else { wall }
}

fn App.put_alarm(edit self, next: Alarm) {
  @alarm = next
  if next is :ringing(_) { @preview = none }
}

pub fn App.can_change_trip(self) -> Bool { @plan.trip is not none and @tracking is none }

// Takes off on the next of the invented trips.
pub fn App.next_trip(edit self, wall: Moment) {
  claim @seat == old @seat
  claim if old @alarm is :off { @alarm is :off }

  current = @plan.trip else return
  trip = Trip.all[(Int(current) + 1) % Trip.all.size]
  plan = Plan {
    route: trip.route(),
    trip,
    landmarks: @plan.landmarks,
    cruise: @plan.cruise,
    departure: wall,
  }

  // Another flight isn't a jump in this one, so the alarm starts afresh.
  has_alarm = @alarm is not :off
  self = App { ..App.new(plan, @seat), zoom: @zoom }
  if has_alarm { @set_alarm(wall) }
}
