import ./flight { airliner }
import ./globe { point }
import ./log_lines { line_at, line_of, line_on }
import ./places { Place }
import ./samples { Percent, Shape, at, place, route_over, seattle, tokyo }
import ./window

const noon = at("2027-01-09T12:00:00Z")

// Each fix is the minutes since noon, the latitude, the longitude and the altitude.
fn rest_after(places: [(F64, F64)], fixes: [(Int, F64, F64, F64)]) -> Flight {
  var log = PositionLog.new()
  for (minutes, north, east, altitude) in fixes {
    log.add(line_of(noon + 1m * minutes, north, east, altitude))
  }

  rest_of_flight(route_over(places), airliner, log) else panic("there's a fix")
}

type Bearing = Int where -180 <= it <= 180

// Returns the way from a point, at this many degrees east of north.
fn leaving(from: Point, bearing: Bearing) -> Arc {
  north = Arc.between(from, point(90.0, 0.0)).heading
  angle = F64(bearing).to_radians()
  Arc {
    start: from,
    heading: north * angle.cos() + north.cross(from) * angle.sin(),
    length_km: 0.0,
  }
}

type AirfieldKm = Int where 0 <= it <= 7

type Degrees = Int where -90 <= it <= 90

// No log can say which of two laps it's on, once it has missed enough of them.
type OneLap = Shape where it is not :two_laps

type PlannedHeight = Int where 1000 <= it <= 20_000

// Where the flight starts and ends

test "an empty log says nothing of the flight" {
  expect rest_of_flight(route_over([tokyo, seattle]), airliner, PositionLog.new()) is none
}

test "whatever the log says, the flight starts at its latest position and height" (
  fixes: List<(u8, Degrees, Degrees, u8)>,
  is_repeated: Bool,
) {
  var log = PositionLog.new()
  for (minutes, north, east, height) in fixes {
    // It takes a second line to jump there.
    for delay in [0s, 1s].first_items(if is_repeated { 2 } else { 1 }) {
      altitude = F64(height) * 100.0 - 500.0
      log.add(line_of(noon + 1m * minutes + delay, F64(north), F64(east * 2), altitude))
    }
  }

  rest = rest_of_flight(route_over([(0.0, 0.0), (0.0, 90.0), (10.0, 180.0)]), airliner, log)
  expect (rest is none)
    == fixes.all(((_, north, east, height)) => (north, east, height) == (0, 0, 5))
  if rest is some(flight) and log.latest is some(fix) {
    expect distance_km(flight.pose_at(fix.time).position, fix.position) < 1.0
    if flight.arrival > fix.time {
      expect flight.pose_at(fix.time).altitude.is_near(fix.altitude, 0.001)
    }
  }
}

test "an aircraft that keeps to the plan keeps its landing time, all the way" {
  places: List<(F64, F64)> = each(
    [tokyo, (50.0, 160.0), (53.0, -170.0), seattle],
    [seattle, (52.0, 180.0), tokyo],
    [(70.0, 10.0), (70.0, -170.0)],                                // over the pole
    [(0.0, 170.0), (0.0, -170.0), (0.0, 170.0)],                   // out and back
    [(0.0, 1.0), (5.0, 6.0), (0.0, 6.0), (5.0, 1.0), (0.0, 1.0)],  // a figure of eight
  )

  route = route_over(places)
  planned = Flight.planned(route, noon, airliner)
  var log = PositionLog.new(), now = noon
  while now < planned.arrival {
    log.add(line_on(planned, now))
    rest = rest_of_flight(route, airliner, log) else panic("there's a fix")

    // Holding the course for a minute overshoots a sharp turn, and has to come back.
    slack = if route.origin().point == route.destination().point { 2m + 5s } else { 30s }

    expect (rest.arrival - planned.arrival).abs() <= slack
    now += 20s
  }
}

// Which leg we're on

test "a log that begins late in the flight doesn't go back for the waypoints that it missed" {
  rest = rest_after([(0.0, 0.0), (0.0, 20.0), (3.0, 20.0), (3.0, 0.0)], [(0, 3.0, 5.0, 11_000.0)])
  expect rest.length_km.is_near(555.0, 1.0)
}

test "a log that begins on the way home from a round trip doesn't fly out again" {
  fixes = List.filled_by(60, i => (i, 0.0, 10.0 - F64(i) * 0.132, 11_000.0))
  expect rest_after([(0.0, 0.0), (0.0, 30.0), (0.0, 0.0)], fixes).length_km.is_near(246.0, 1.0)
}

test "a log that resumes on the way home, where it went quiet on the way out, doesn't fly out again" {
  fixes = [(0, 0.0, 3.0, 11_000.0)][..]
    + List.filled_by(6, i => (400 + i, 0.0, 3.0 - F64(i) * 0.132, 11_000.0))
  expect rest_after([(0.0, 0.0), (0.0, 30.0), (0.0, 0.0)], fixes).length_km.is_near(260.0, 1.0)
}

test "a round trip that's given up makes for home, once it has gone too far back for a hold" {
  interval = each(1, 10)
  fixes = List.filled_by(60 / interval + 1, i => {
    (i * interval, 0.0, 6.0 - 0.13 * F64((i * interval - 40).abs()), 11_000.0)
  })

  expect rest_after([(0.0, 0.0), (0.0, 30.0), (0.0, 0.0)], fixes).length_km.is_near(378.0, 1.0)
}

test "a round trip that takes off the wrong way, or holds on the way out, still goes all the way" {
  easts: List<F64> = each([0.0, 0.1, -0.1, -0.3, -0.4, -0.2], [9.0, 9.1, 9.2, 9.3, 9.2, 9.1, 9.0])
  fixes = List.filled_by(easts.size, i => (i, 0.0, easts[i], 3000.0))
  expect rest_after([(0.0, 0.0), (0.0, 30.0), (0.0, 0.0)], fixes).length_km > 5000.0
}

test "whichever part of a flight the log misses, it soon knows how much is left" (
  shape: OneLap,
  silent_from: u8,
  silent_for: u8,
) {
  route = route_over(shape.places)
  planned = Flight.planned(route, noon, airliner)
  resumes = Int(silent_from) + silent_for
  var log = PositionLog.new()
  for minute in 0..(planned.arrival - noon) / 1m {
    now = noon + 1m * minute
    if silent_from <= minute < resumes { continue }
    log.add(line_on(planned, now))

    // It has to fly a little way to show where it's going, and may have to turn first.
    if resumes <= minute < resumes + 10 { continue }
    rest = rest_of_flight(route, airliner, log) else panic("there's a fix")

    // Holding the course for a minute overshoots a sharp turn.
    expect rest.length_km.is_near(planned.length_km - planned.km_flown(now), 30.0)
  }
}

test "an aircraft that's off the route doesn't swerve to touch a waypoint" {
  rest = rest_after([(0.0, 0.0), (0.0, 10.0), (0.0, 20.0)], [(0, 1.0, 9.8, 11_000.0)])
  expect rest.length_km.is_near(distance_km(point(1.0, 9.8), point(0.0, 20.0)), 0.001)
}

// The course

test "the sides go by the way that the aircraft is really pointing" {
  // The route runs east, but the aircraft has turned west.
  rest = rest_after([(0.0, 0.0), (0.0, 20.0)], [(0, 0.0, 10.1, 11_000.0), (1, 0.0, 10.0, 11_000.0)])
  expect window.side_showing(rest.pose_at(rest.start + 30s), point(1.0, 10.0)) == :right
  expect window.side_showing(rest.pose_at(rest.start + 5m), point(1.0, 10.0)) == :left
}

test "the sides go by the logged course on the downwind leg, beside the destination" {
  rest = rest_after([(0.0, 0.0), (0.0, 20.0)], [(0, 0.05, 19.98, 1500.0), (1, 0.05, 19.92, 1500.0)])
  expect window.side_showing(rest.pose_at(rest.start), point(0.3, 19.9)) == :right
}

test "a slow aircraft is flying too, and has a course" {
  var log = PositionLog.new()
  log.add(line_of(noon, 0.0, 19.968, 1000.0) + line_of(noon + 1m, 0.0, 19.95, 1000.0))
  cruise = Cruise { speed: 120.0, altitude: 1000.0 }
  rest =
    rest_of_flight(route_over([(0.0, 0.0), (0.0, 20.0)]), cruise, log) else panic("there's a fix")
  expect rest.arrival > rest.start
  expect window.side_showing(rest.pose_at(rest.start), point(0.3, 19.9)) == :right
}

test "wherever an aircraft is, and at any cruising speed, it starts out on its logged course" (
  speed: Speed,
  km_aside: u8,
  toward: Bearing,
  track: Bearing,
) {
  route = route_over([(0.0, 170.0), (3.0, 179.0), (0.0, -179.0)])
  (position, _) = leaving(route.waypoints[each(0..3)].point, toward).after(0.1 + F64(km_aside))
  way = leaving(position, track)
  var log = PositionLog.new(speed)
  log.add(line_at(noon - 1m, way.after(-speed / 60.0).0, 1000.0) + line_at(noon, position, 1000.0))
  rest = rest_of_flight(route, Cruise { speed, altitude: 1000.0 }, log) else panic("there's a fix")

  // A flight is timed to the second, so one that's shorter than that may be over.
  if distance_km(position, route.destination().point) < speed / 3600.0 { return }
  expect rest.pose_at(noon).heading.dot(way.heading) > 0.9999
}

// The great circle between these two leaves at 49° and arrives at 131°.
test "after a long silence, the course is the one that the aircraft arrives on" {
  rest = rest_after(
    [(60.0, 135.0), (30.0, -100.0)],
    [(0, 60.0, 135.0, 11_000.0), (300, 60.0, -135.0, 11_000.0)],
  )
  expect window.bearing(rest.pose_at(rest.start), point(90.0, 0.0)).is_near(-130.9, 0.1)
}

// The speed and the height

test "a tailwind brings the landing forward, once the aircraft is level" {
  route = route_over([tokyo, seattle])
  real = Flight.planned(route, noon, Cruise { speed: 1050.0, altitude: 9500.0 })
  var log = PositionLog.new()
  for minute in 0..=40 {
    log.add(line_on(real, noon + 1m * minute))
    rest = rest_of_flight(route, airliner, log) else panic("there's a fix")
    if minute <= 12 { expect rest.cruise == airliner }
    if minute >= 23 {
      expect (rest.arrival - real.arrival).abs() < 5s and rest.cruise.altitude == 9500.0
    }
  }
}

test "after a jump, the speed logged before it doesn't say how fast we went around a corner" {
  fixes = List.filled_by(12, i => (i, 0.0, 1.0 + 0.09 * F64(i), 11_000.0))
    + [(12, 0.0, 18.05, 11_000.0), (13, 0.0, 18.18, 11_000.0), (33, 1.82, 20.0, 11_000.0)]
  speed = rest_after([(0.0, 0.0), (0.0, 20.0), (10.0, 20.0)], fixes).cruise.speed
  expect speed.is_near(airliner.speed, 0.001)
}

test "a long silence isn't taken for level flight in a straight line" {
  fixes = each(
    [(0, 0.0, 20.0, 11_000.0), (240, 0.0, 8.0, 11_000.0)],  // It turned around at 30°.
    [(0, 0.0, 30.0, 20.0), (900, 0.0, 0.0, 20.0)],          // These are two days' gates.
  )

  expect rest_after([(0.0, 0.0), (0.0, 30.0), (0.0, 1.0)], fixes).cruise == airliner
}

test "after a step up in level flight, the new height is kept" {
  fixes = List.filled_by(12, i => (i, 0.0, F64(i) * 0.13, if i < 6 { 9000.0 } else { 9600.0 }))
  expect rest_after([(0.0, 0.0), (0.0, 20.0)], fixes).cruise.altitude == 9600.0
}

test "a low aircraft that's exactly halfway hasn't over half to go, wherever that is" {
  west = F64(each(-180..=160))
  fixes = List.filled_by(13, i => (i, 0.0, west + 10.0 - F64(12 - i) * 0.07, 1800.0))
  expect rest_after([(0.0, west), (0.0, west + 20.0)], fixes).cruise.altitude == 1800.0
}

test "an aircraft that has just come down low on the way out isn't forecast to climb" {
  fixes =
    List.filled_by(13, i => (i, 0.0, 1.0 + F64(i) * 0.07, if i < 6 { 2600.0 } else { 1800.0 }))
  expect rest_after([(0.0, 0.0), (0.0, 20.0)], fixes).cruise.altitude == 1800.0
}

// The aircraft has flown the route at 500 km/h, and has got this far along it.
test "level flight replaces the plan, unless it's low and has over half of the way to go" (
  shape: Shape,
  percent_flown: Percent,
  planned_height: PlannedHeight,
  meters_from_half: i16,
) {
  (route, planned) =
    (route_over(shape.places), Cruise { ..airliner, altitude: F64(planned_height) })
  real = Flight.planned(route, noon, Cruise { ..planned, speed: 500.0 })
  altitude = planned.altitude / 2.0 + F64(meters_from_half % 1000)
  minutes = (real.arrival - noon) / 1m * percent_flown / 100
  var log = PositionLog.new()
  for time in List.filled_by(max(minutes, 10) + 1, minute => noon + 1m * minute) {
    log.add(line_at(time, real.pose_at(time).position, altitude))
  }

  // Halfway, some of these routes turn around, and it takes a few lines to see that.
  if 50 <= percent_flown <= 51 { return }
  rest = rest_of_flight(route, planned, log) else panic("there's a fix")
  if meters_from_half % 1000 < 0 and percent_flown < 50 {
    expect rest.cruise == planned
  } else {
    expect rest.cruise.altitude == altitude and rest.cruise.speed.is_near(500.0, 50.0)
  }
}

test "once a level aircraft starts down, it's never forecast to be higher than it is" (
  hundreds_of_meters: u8,
  meters_a_step: u8,
  steps: u8,
) {
  route = route_over([(0.0, 0.0), (0.0, 20.0)])
  var log = PositionLog.new(), altitude = 100.0 * F64(hundreds_of_meters)
  for step in -130..=Int(steps) {
    if step > 0 { altitude = max(altitude - F64(meters_a_step), 0.0) }
    log.add(line_at(noon + 5s * step, point(0.0, 15.0 + 0.01 * F64(step)), altitude))
  }

  rest = rest_of_flight(route, airliner, log) else panic("there's a fix")
  for minute in 0..=(rest.arrival - rest.start) / 1m {
    expect rest.pose_at(rest.start + 1m * minute).altitude <= altitude + 0.001
  }
}

// At an airfield

test "waiting at the gate for hours, with or without lines, isn't a round trip" {
  // The second airfield is over half as high as the flight will be.
  (minutes, altitude) = (each(1, 20, 300), each(20.0, 6000.0))
  fixes = List.filled_by(600 / minutes + 1, i => (i * minutes, 0.0, 0.001 * F64(i % 2), altitude))
  expect rest_after([(0.0, 0.0), (0.0, 1.0), (0.0, 0.0)], fixes).length_km > 220.0
}

test "waiting at the gate isn't a cruise, and at the far gate the flight is over" {
  places = [(0.0, 0.0), (0.0, 20.0), (0.0, 0.0)]
  waiting = rest_after(places, [(0, 0.01, 0.0, 20.0), (30, 0.01, -0.01, 20.0)])
  expect waiting.cruise == airliner and waiting.length_km.is_near(4449.0, 2.0)
  parked = rest_after(places[..2], [(0, 0.01, 19.98, 20.0), (1, 0.01, 19.98, 20.0)])
  expect parked.arrival == parked.start
}

test "an aircraft that's parked beside the approach to its destination has landed" {
  places = [(0.0, 0.0), (0.0, 19.9), (0.0, 19.975), (0.0, 20.0)]
  parked = rest_after(places, [(0, 0.003, 19.968, 20.0), (10, 0.003, 19.968, 20.0)])
  expect parked.arrival == parked.start
}

test "an aircraft that's home from a round trip has landed, though the log saw only the end" {
  places = [(0.0, 0.0), (0.0, 30.0), (0.0, 0.0)]
  parked = rest_after(places, [(0, 0.0, 0.4, 2000.0), (10, 0.0, 0.0, 20.0), (20, 0.0, 0.0, 20.0)])
  expect parked.arrival == parked.start
}

test "whatever the route, an aircraft that has been away and is parked at its end has landed" (
  approach: List<(Bearing, u8)>,
  gate: (Bearing, AirfieldKm),
  is_round_trip: Bool,
) {
  (home, away) = (place("Home", 0.0, 180.0), place("Away", 10.0, 170.0))
  waypoints = approach.map(((bearing, km)) => Place {
    name: "Waypoint",
    point: leaving(home.point, bearing).after(F64(km) / 10.0).0,
  })

  route =
    Route.new((if is_round_trip { [home, away][..] } else { [away][..] }) + waypoints + [home])
  parked = leaving(home.point, gate.0).after(F64(gate.1)).0
  var log = PositionLog.new()
  log.add(line_at(noon - 10m, point(0.3, 180.0), 2000.0))
  log.add(line_at(noon - 1m, parked, 20.0) + line_at(noon, parked, 20.0))
  expect rest_of_flight(route, airliner, log)?.arrival == noon
}

test "only an aircraft that's on the ground at its origin waits, and only until it's due to leave" {
  (from, to, due, waits) = each(
    (0.01, 0.01, 1h, true),
    (0.01, 0.01, -1h, false),
    (0.0, 0.06, 1h, false),  // It has taken off early.
    (5.0, 5.0, 1h, false),
  )

  var log = PositionLog.new()
  log.add(line_of(noon - 1m, 0.0, from, 20.0) + line_of(noon, 0.0, to, 20.0))
  rest = rest_of_flight(route_over([(0.0, 0.0), (0.0, 20.0)]), airliner, log, noon + due)
  expect rest?.start == if waits { noon + due } else { noon }
}
