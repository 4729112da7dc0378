// These tests fly a route, log where the aircraft truly was, and compare the forecast with what
// was truly left.
import math { pi, tau }
import ./flight { Cruise, Flight, Pose, airliner }
import ./globe { Arc, Point }
import ./log_lines { line_at, line_of }
import ./places { Place }
import ./position_log { PositionLog }
import ./rejoin
import ./route { Route }
import ./samples { Percent, Shape, at, route_over }

const noon = at("2027-01-09T12:00:00Z")

// An aircraft on its route, and the log that it has written so far.
type Voyage { route: Route, real: Flight, log: PositionLog = PositionLog.new() }

fn Voyage.new(places: [(F64, F64)], speed: F64 = airliner.speed) -> Voyage {
  route = route_over(places)
  Voyage { real: Flight.planned(route, noon, Cruise { ..airliner, speed }), route }
}

fn Voyage.time_at(self, flown: Percent) -> Moment {
  noon + 1m * ((@real.arrival - noon) / 1m * flown / 100)
}

// Logs the route up to where it is at `last`. The lines are `delay` later than that.
fn Voyage.fly(edit self, first: Moment, last: Moment, interval: Duration, delay: Duration = 0s) {
  for back in reverse 0..=(last - first) / interval {
    time = last - interval * back
    pose = @real.pose_at(time)
    @log.add(line_at(time + delay, pose.position, pose.altitude))
  }
}

fn Voyage.forecast(self) -> Flight {
  rejoin.rest_of_flight(@route, airliner, @log) else panic("there's a fix")
}

// Holding the course for a minute overshoots a sharp turn, and has to come back.
const overshoot_km = 30.0

fn Voyage.km_wrong(self, time: Moment) -> F64 {
  (@forecast().length_km - @real.km_left(time)).abs()
}

fn Voyage.is_near_turn(self, time: Moment, km: F64) -> Bool {
  @route.points().any(point => globe.distance_km(point, @real.pose_at(time).position) < km)
}

// Whether the aircraft has been on one leg since `first`.
fn Voyage.is_straight(self, first: Moment, last: Moment) -> Bool {
  first >= noon and @real.corners(@real.km_flown(first), @real.km_flown(last)).size == 2
}

fn Voyage.is_cruising(self, time: Moment) -> Bool {
  @real.pose_at(time).altitude == airliner.altitude
}

// A racetrack: half a circle, a straight back, half a circle, and a straight to where it began.
data Hold { radius_km: Radius, straight_km: Straight, is_to_left: Bool, laps: Laps }
type Radius = Int where 1 <= it <= 20
type Straight = Int where 0 <= it <= 50
type Laps = Int where 1 <= it <= 8

fn Hold.lap_km(self) -> F64 { tau * F64(@radius_km) + 2.0 * F64(@straight_km) }

fn Hold.length(self, speed: F64) -> Duration {
  1s * (F64(@laps) * @lap_km() / speed * 3600.0).round().to_int_clamped(0, 1_000_000)
}

fn Hold.position_after(self, from: Pose, km: F64) -> Point {
  (radius, straight) = (F64(@radius_km), F64(@straight_km))
  half = @lap_km() / 2.0
  into_half = km.floor_mod(half)
  angle = min(into_half / radius, pi)
  (x, y) = (radius * angle.sin() - max(into_half - pi * radius, 0.0), radius * (1.0 - angle.cos()))
  (ahead, aside) = if km.floor_mod(@lap_km()) < half {
    (x, y)
  } else {
    (-straight - x, 2.0 * radius - y)
  }

  left = from.position.cross(from.heading) * (if @is_to_left { 1.0 } else { -1.0 })
  moved = from.position * globe.earth_radius_km + from.heading * ahead + left * aside
  moved.normalize() else panic("it's far from the Earth's center")
}

// Logs the hold from where the route is at `time`, and calls `check` after each line.
fn Voyage.hold(edit self, hold: Hold, time: Moment, interval: Duration, check: fn(Voyage)) {
  (from, speed) = (@real.pose_at(time), @real.cruise.speed)
  for line in 1..=hold.length(speed) / interval {
    km = speed * (interval * line).float_seconds() / 3600.0
    @log.add(line_at(time + interval * line, hold.position_after(from, km), from.altitude))
    check(self)
  }
}

// Three legs run east and two run back between them, with this many hundredths of a degree from one
// that runs east to the next.
type Spacing = Int where 6 <= it <= 200

fn survey(spacing: Spacing) -> List<(F64, F64)> {
  List.filled_by(6, i => (F64(i / 2 * spacing) / 100.0, 175.0 + F64(i % 2) * 4.0))
}

// How the log comes to be where the test begins.
type Opening = first_line | silence(since: Percent) | jump(from: Percent)

fn Voyage.resume(edit self, opening: Opening, resumed: Moment, last: Moment, interval: Duration) {
  match opening {
    :first_line => {}
    :silence(since) => @fly(noon, noon + (resumed - 20m - noon) * since / 100, 1m)
    :jump(from) => {
      @fly(noon, @time_at(from), 1m, delay: resumed - 20s - @time_at(from))
      @fly(resumed - 10s, resumed - 10s, 1m)
    }
  }

  @fly(resumed, last, interval)
}

// Whether an aircraft could have flown this jump, so that the log wouldn't take it for one.
fn Voyage.is_too_near(self, opening: Opening, resumed: Moment) -> Bool {
  :jump(from) = opening else return false
  globe.distance_km(@real.pose_at(@time_at(from)).position, @real.pose_at(resumed).position) < 15.0
}

type TrueSpeed = Int where 400 <= it <= 1400
type Seconds = Int where 10 <= it <= 900
type Minutes = Int where 0 <= it <= 30

// Which leg we're on

test "wherever we hold, and for however long, it uses up none of the route" (
  shape: Shape,
  flown: Percent,
  hold: Hold,
) {
  interval = each(1m, 4m)
  var voyage = Voyage.new(shape.places)
  began = voyage.time_at(flown)
  voyage.fly(noon, noon, interval)
  voyage.fly(noon + 1m, began, interval)

  // Close to a turn of the route, half of a hold may look like that turn.
  is_clear = not voyage.is_near_turn(began, 50.0 + 1.5 * F64(2 * hold.radius_km + hold.straight_km))
  voyage.hold(hold, began, interval, holding => {
    expect not is_clear or holding.km_wrong(began) <= hold.lap_km() / 2.0 + overshoot_km
  })

  var now = began + interval
  while now < min(began + 30m, voyage.real.arrival) {
    voyage.fly(now, now, interval, delay: hold.length(airliner.speed))

    // A hold between two lines looks like slow flight, so the first line after a turn may too.
    step_km = if voyage.is_straight(now - interval, now) {
      0.0
    } else {
      airliner.speed * F64(interval / 1m) / 60.0
    }

    if is_clear or now >= began + 8m { expect voyage.km_wrong(now) <= overshoot_km + step_km }

    now += interval
  }
}

test "once the log has followed a leg for 50 km, we're on it, however near the others run" (
  spacing: Spacing,
  flown: Percent,
  opening: Opening,
) {
  interval = each(10s, 1m, 10m)
  var voyage = Voyage.new(survey(spacing))
  now = voyage.time_at(flown)
  resumed = now - max(4m, interval)
  if not voyage.is_straight(resumed, now) or voyage.is_too_near(opening, resumed) { return }
  voyage.resume(opening, resumed, now, interval)
  expect voyage.km_wrong(now) <= overshoot_km
}

test "we're on the leg that the log follows, though it begins, resumes or jumps just before circles" (
  spacing: Spacing,
  flown: Percent,
  opening: Opening,
  radius_km: Radius,
  laps: Laps,
  is_to_left: Bool,
) {
  var voyage = Voyage.new(survey(spacing))
  began = voyage.time_at(flown)
  if not voyage.is_straight(began - 4m, began + 8m) or voyage.is_too_near(opening, began) { return }
  voyage.resume(opening, began, began, 1m)
  hold = Hold { radius_km, straight_km: 0, is_to_left, laps }
  voyage.hold(hold, began, 1m, _ => {})
  voyage.fly(began + 1m, began + 5m, 1m, delay: hold.length(airliner.speed))
  expect voyage.km_wrong(began + 5m) <= overshoot_km
}

test "if two legs begin alike, we're on the one that the log goes on to follow" (flown: Percent) {
  var voyage = Voyage.new([(0.0, 10.0), (0.0, 20.0), (0.0, 10.0), (0.4, 20.0)])
  (first, last) = (voyage.time_at(67 + flown / 10), voyage.time_at(80 + flown / 6))
  voyage.fly(first, last, each(1m, 10m))
  expect voyage.km_wrong(last) <= overshoot_km
}

// It's on its leg for the first 50 km, and may end up on another that runs beside it.
test "an aircraft that only drifts stays on its leg" (spacing: Spacing, hundredths_aside: u8) {
  var voyage =
    Voyage.new(each(survey(spacing), [(0.0, 175.0), (0.0, 179.0), (0.0, 175.0), (0.4, 179.0)]))
  interval = each(1, 5)
  for minute in 0..=20 by interval {
    north = F64(hundredths_aside % 41) / 100.0 * min(F64(minute) / 15.0, 1.0).powi(3)
    (east, altitude) = (175.0 + 0.13 * F64(minute), min(650.0 * F64(minute), 11_000.0))
    voyage.log.add(line_of(noon + 1m * minute, north, east, altitude))
    expect voyage.km_wrong(noon + 1m * minute) <= overshoot_km
  }
}

test "a waypoint every kilometer makes no difference to the forecast" (
  shape: Shape,
  flown: Percent,
) {
  var voyage = Voyage.new(shape.places)
  now = voyage.time_at(flown)
  voyage.fly(noon, now, 1m)
  few = voyage.forecast()
  times = List.filled_by((voyage.real.arrival - noon) / 4s + 2, i => noon + 4s * i)
  voyage.route =
    Route.new(times.map(time => Place { name: "Here", point: voyage.real.pose_at(time).position }))
  expect voyage.forecast().length_km.is_near(few.length_km, overshoot_km)
  expect voyage.forecast().cruise.speed.is_near(few.cruise.speed, airliner.speed / 50.0)
}

// The speed

test "no turn of the route between two lines moves the landing" (
  shape: Shape,
  speed: TrueSpeed,
  flown: Percent,
  seconds: Seconds,
  silence: Minutes,
) {
  var voyage = Voyage.new(shape.places, F64(speed))
  (interval, quiet) = (1s * seconds, voyage.time_at(flown))
  resumes = quiet + max(1m * silence, interval)

  // The log has to have shown the speed once, in level flight with no turn near.
  shown = noon + Duration.from_seconds(250 * 3600 / speed)
  if quiet < shown + 10m + interval * 2 or voyage.real.km_flown(shown + interval * 2) > 550.0 {
    return
  }

  voyage.fly(noon, quiet, interval)
  for now in List.filled_by(4, i => resumes + interval * i) {
    if not voyage.is_cruising(now) { return }
    voyage.fly(now, now, interval)
    forecast = voyage.forecast()
    expect forecast.cruise.speed.is_near(F64(speed), F64(speed) / 100.0)
    expect voyage.km_wrong(now) <= overshoot_km * F64(max(speed, 880)) / 880.0
  }
}

test "a corner that we really cut makes us neither faster nor slower" (
  speed: TrueSpeed,
  minutes_before: Minutes,
  silence: Minutes,
  degrees_of_turn: u8,
) {
  turn = F64(degrees_of_turn % 150).to_radians()
  end = (10.0 * turn.sin(), 20.0 + 10.0 * turn.cos())
  var voyage = Voyage.new([(0.0, 10.0), (0.0, 20.0), end], F64(speed))

  // The aircraft leaves the route this long before the corner, and makes straight for the end.
  quiet = noon + Duration.from_seconds(1112 * 3600 / speed) - 30s * minutes_before
  voyage.fly(noon, quiet, 1m)
  path = [voyage.real.pose_at(quiet).position, voyage.route.destination().point]
  voyage.real = Flight.new(path, quiet, airliner.altitude, voyage.real.cruise)
  resumes = quiet + 1m * max(silence, 1)
  if not voyage.is_cruising(resumes) { return }
  voyage.fly(resumes, resumes, 1m)
  expect voyage.forecast().cruise.speed.is_near(F64(speed), F64(speed) / 100.0)
}

test "a speed that the lines do show replaces the plan, and the speed that was logged before" (
  shape: Shape,
  before: TrueSpeed,
  after: TrueSpeed,
) {
  var voyage = Voyage.new(shape.places), km = 0.0
  leg = Arc.between(voyage.route.origin().point, voyage.route.waypoints[1].point)
  minutes = each(1, 2, 5, 10)
  for minute in 0..=20 by minutes {
    voyage.log.add(line_at(noon + 1m * minute, leg.after(km).0, airliner.altitude))
    km += F64(if minute < 10 { before } else { after }) * F64(minutes) / 60.0
  }

  expect voyage.forecast().cruise.speed.is_near(F64(after), 1.0)
}

test "flying in circles isn't taken for flying slowly" (radius_km: Radius, seconds: Seconds) {
  hold = Hold { radius_km, straight_km: 0, is_to_left: true, laps: 8 }
  var voyage = Voyage.new(Shape.corner.places)
  (began, interval) = (voyage.time_at(25), 1s * seconds)

  // Lines that are further apart can't show the circle.
  if interval * 3 > hold.length(airliner.speed) / 8 { return }
  voyage.fly(noon, began, interval)
  voyage.hold(hold, began, interval, holding => {
    expect holding.forecast().cruise.speed.is_near(airliner.speed, airliner.speed / 25.0)
  })
}

test "a hold isn't taken for flying slowly when its lines are too far apart to show its circles" {
  hold = Hold { radius_km: 19, straight_km: 0, is_to_left: true, laps: 8 }
  var voyage = Voyage.new(Shape.corner.places)
  (began, interval) = (voyage.time_at(25), 1m * each(4, 5, 6, 7, 10, 12, 15))
  voyage.fly(noon, began, interval)
  voyage.hold(hold, began, interval, holding => {
    expect holding.forecast().cruise.speed.is_near(airliner.speed, airliner.speed / 10.0)
  })
}
