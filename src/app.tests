import ./flight { airliner }
import ./log_lines { line_of, line_on, lines_between }
import ./samples { at, place, route_over, seattle, tokyo }

const departure = at("2027-01-09T08:00:00Z")

fn pacific() -> App {
  App.new(Plan { route: route_over([tokyo, seattle]), landmarks: [], cruise: airliner, departure })
}

// Has the aircraft report that it's where the plan has it at `time`, when the clock says `wall`.
fn report(edit app: App, edit log: PositionLog, time: Moment, wall: Moment) {
  log.add(line_on(app.plan.flight(), time))
  app.follow(log, none, wall)
}

// A display on a short flight, which is cheap to forecast, and whose aircraft never moves.
fn hop() -> App {
  route = route_over([(0.0, 0.0), (0.0, 1.0)])
  App.new(Plan { route, landmarks: [], cruise: airliner, departure, is_scheduled: false })
}

fn report_at(edit app: App, edit log: PositionLog, time: Moment, wall: Moment) {
  log.add(line_of(time, 0.0, 0.5))
  app.follow(log, none, wall)
}

// Returns the display for a flight along the equator, once it has read these lines.
fn following(lines: Str, wall: Moment) -> App {
  route = route_over([(0.0, 0.0), (0.0, 40.0)])
  var app =
    App.new(Plan { route, landmarks: [place("Peak", 2.0, 20.0)], cruise: airliner, departure })
  var log = PositionLog.new()
  log.add(lines)
  app.follow(log, none, wall)
  app
}

// The forecast from a log

test "the landing and the sunrise hold steady as the log crosses the date line" {
  var app = pacific(), log = PositionLog.new()
  (arrival, sunrise) = (app.forecast.flight.arrival, app.forecast.sun_events[0].time)
  var sides = Set<Bool>()
  for minute in 225..255 by 2 {
    now = departure + 1m * minute
    report(edit app, edit log, now, now)
    sides.add(app.forecast.flight.pose_at(now).position.y > 0.0)
    expect (app.forecast.flight.arrival - arrival).abs() <= 2s
    expect app.forecast.next(:sunrise, now) is some(event) and (event.time - sunrise).abs() <= 2s
  }

  expect sides.size == 2
}

test "with a log, the sun is rising for a few minutes after the sunrise, and at no other time" {
  var app = pacific(), log = PositionLog.new()
  sunrise = app.forecast.sun_events[0].time
  for minute in -2..=7 {
    now = sunrise + 30s + 1m * minute
    report(edit app, edit log, now, now)
    expect (app.advice_at(now) is :no_sunrise(:dawn(_, _))) == (0 <= minute < 4)
  }
}

test "a log from the gate changes neither the departure nor the landing" (
  minutes_early: List<u8>,
  is_round_trip: Bool,
  is_recorded: Bool,
) {
  route = route_over(
    if is_round_trip {
      [(0.0, 179.0), (0.0, -179.0), (0.0, 179.0)]
    } else {
      [(0.0, 179.0), (0.0, -179.0)]
    }
  )
  var app = App.new(Plan { route, landmarks: [], cruise: airliner, departure })
  var log = PositionLog.new()
  planned = app.plan.flight()
  for minutes in minutes_early.sorted().reversed() {
    now = departure - 1m * minutes
    wall = if is_recorded { now + 24h * 400 } else { now }
    report(edit app, edit log, now, wall)
    expect (app.forecast.flight.start, app.forecast.flight.arrival) == (departure, planned.arrival)
    expect app.now(wall) == now
  }
}

// The peak is 222 km away, and the horizon is 113 km away from 1,000 m and 374 km from 11,000 m.
// The sun is 3° below level, and shows from 1.8° below it at one height and 4.2° at the other.
test "an aircraft that's logged low has the horizon and the sunrise of that height" {
  (altitude, is_high) = each((1000.0, false), (11_000.0, true))
  now = at("2027-03-20T04:35:30Z")
  forecast = following(line_of(now, 0.0, 20.0, altitude), now).forecast
  expect forecast.promised(:left, now).any(sighting => sighting.first == now) == is_high
  expect (forecast.next(:sunrise, now) is none) == is_high
}

// The horizon is 195 km away from 3,000 m, and the peak is 230 km to the side.
test "an aircraft that's coming down early isn't promised what it could only see from higher up" {
  route = route_over([(0.0, 0.0), (0.0, 20.0)])
  var app =
    App.new(Plan { route, landmarks: [place("Peak", 2.07, 19.2)], cruise: airliner, departure })
  var log = PositionLog.new()
  log.add(lines_between(departure, departure + 10m, (0.0, 17.6), (0.0, 0.11), 9000.0, -600.0))
  app.follow(log, none, departure + 10m)
  expect app.forecast.promised(:left, departure + 10m).size == 0
}

test "a log that's replaced gives a new course, even if it ends with the same line" {
  now = at("2027-03-20T12:01:00Z")
  var app = following(line_of(now - 1m, 0.0, 19.87) + line_of(now, 0.0, 20.0), now)
  expect app.forecast.promised(:left, now)[0].first == now

  var westbound = PositionLog.new()
  westbound.add(line_of(now - 1m, 0.0, 20.13) + line_of(now, 0.0, 20.0))
  app.follow(westbound, none, now)
  expect app.forecast.promised(:right, now).first()?.first == now
}

test "a log that's emptied gives the flight back to the plan" {
  var app = pacific(), log = PositionLog.new()
  report(edit app, edit log, departure + 1h, departure + 999h)
  app.follow(PositionLog.new(), none, departure)
  expect app.forecast.flight.start == departure and app.now(departure) == departure
}

// The time on board

test "a live log that has gone quiet leaves the clock alone" {
  var app = pacific(), log = PositionLog.new()
  report(edit app, edit log, departure + 1h, departure + 3h)
  expect app.now(departure + 3h) == departure + 3h
}

test "a log from another day runs on from its latest fix" {
  var app = pacific(), log = PositionLog.new()
  wall = departure + each(24h * 400, -24h * 400)
  report(edit app, edit log, departure + 1h, wall)
  app.follow(log, none, wall + 5s)
  expect app.now(wall + 5s) == departure + 1h + 5s
}

test "a log from earlier today runs on from its latest fix, once it's seen to be played back" {
  var app = pacific(), log = PositionLog.new()
  report(edit app, edit log, departure + 1h, departure + 5h)
  report(edit app, edit log, departure + 2h, departure + 5h)
  expect app.now(departure + 5h) == departure + 2h
}

test "a line is live if it's up to 15 minutes late" {
  var app = pacific(), log = PositionLog.new()
  (delay, offset) = each((15m, 0s), (15m + 1s, -15m - 1s))
  report(edit app, edit log, departure + 1h, departure + 2h + delay - 1s)
  report(edit app, edit log, departure + 2h, departure + 2h + delay)
  expect app.now(departure) == departure + offset
}

test "a log is live if it's opened up to an hour after the landing" {
  var app = pacific(), log = PositionLog.new()
  (overrun, is_live) = each((59m, true), (61m, false))
  wall = app.forecast.flight.arrival + overrun
  report(edit app, edit log, departure + 1h, wall)
  expect app.now(wall) == if is_live { wall } else { departure + 1h }
}

// Each line is on time by the log's own clock, which is `ahead` of the computer's. The read that
// the suspension cut into may have missed the line, and then the next read finds it.
test "however long a suspension lasts, the time on board is what it would have been without it" (
  suspensions: List<(u16, u8)>,
  is_found_late: Bool,
) {
  ahead = each(0s, 2s, 5m, 24h * 400, -24h * 400)
  var app = hop(), log = PositionLog.new(), wall = departure
  report_at(edit app, edit log, wall + ahead, wall)
  for (seconds, share) in suspensions {
    length = 4s + 1s * seconds
    written = wall + 1s + (length - 1s) * share / 255
    wall += length
    if is_found_late {
      app.follow(log, none, wall)
      wall += 1s
    }

    report_at(edit app, edit log, written + ahead, wall)
    expect app.now(wall) == wall + ahead
  }
}

test "a live log that begins during a suspension is live, even if its flight is long over" (
  minutes: u16,
) {
  var app = hop(), log = PositionLog.new()
  app.follow(log, none, departure)
  wall = departure + 1m + 1m * minutes
  report_at(edit app, edit log, departure + 30s, wall)
  expect app.now(wall) == wall
}

// Whatever writes the log was asleep too, and catches up a little after the display.
test "the time that the computer was asleep doesn't count toward a line's being late" (
  minutes_asleep: u16,
) {
  (delay, is_live) = each((1m, true), (15m, true), (15m + 1s, false))
  var app = hop(), log = PositionLog.new()
  report_at(edit app, edit log, departure - 1h, departure)
  resumed = departure + 1m + 1m * minutes_asleep
  for second in 0..3 { app.follow(log, none, resumed + 1s * second) }
  (time, wall) = (departure + 3s - delay, resumed + 3s)
  report_at(edit app, edit log, time, wall)
  expect app.now(wall) == if is_live { wall } else { time }
}

// The invented trips

test "the next trip keeps the landmarks and the cruise" {
  (trip, cruise) = (Trip.auckland_santiago, Cruise { speed: 700.0, altitude: 6000.0 })
  landmarks = trips.landmarks()
  var app = App.new(Plan { route: trip.route(), trip, landmarks, cruise, departure })
  app.next_trip(departure + 1h)
  expect app.forecast.flight.start == departure + 1h and app.forecast.flight.cruise == cruise
  expect app.plan.landmarks == landmarks
}

// The aircraft is fast, so that the forecasts are cheap, and so that it may overtake the sun.
test "on any trip, the alarm rings before my sunrise or the landing, and not long before" (
  trip: Trip,
  hours: u16,
  seat: Seat,
) {
  cruise = Cruise { speed: 5000.0, altitude: 11_000.0 }
  plan = Plan { route: trip.route(), landmarks: [], cruise, departure: departure + 1h * hours }
  var app = App.new(plan, seat), log = PositionLog.new(cruise.speed), now = plan.departure
  sunrise = app.forecast.sun_events.first_where(event => {
    event.crossing is :sunrise and (seat is none or event.side is none or event.side == seat)
  })?.time

  landing = app.forecast.flight.arrival
  app.set_alarm(now)
  while app.alarm is :set(_) {
    now += 1m
    if (now - plan.departure) / 1m % 10 == 0 { report(edit app, edit log, now, now) }
    app.update_alarm(now)
  }

  // The log is only every 10 minutes, so its forecast may be a little off the plan.
  expect now < (sunrise else landing)
  expect now >= min((sunrise else landing + 1h) - 45m, landing - 30m) - 5m
}
