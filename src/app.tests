import ./flight { airliner }
import ./samples { at, log_line, route_over, seattle, tokyo }

const departure = at("2027-01-09T08:00:00Z")

fn pacific() -> App {
  App.new(Plan { route: route_over([tokyo, seattle]), landmarks: [], cruise: airliner, departure })
}

// Has the aircraft report that it's where the plan has it at `time`, when the clock says `wall`.
fn report(edit app: App, edit log: PositionLog, time: Moment, wall: Moment) {
  log.add(log_line(app.plan.flight(), time))
  app.follow(log, none, wall)
}

test "the landing and the sunrise hold steady as the log crosses the date line" {
  var app = pacific(), log = PositionLog.new()
  (arrival, sunrise) = (app.forecast.flight.arrival, app.forecast.sun_events[0].time)
  var sides = Set<Bool>()
  for minute in 225..255 by 2 {
    now = departure + 1m * minute
    report(edit app, edit log, now, now)
    sides.add(app.forecast.flight.pose_at(now).position.y > 0.0)
    expect (app.forecast.flight.arrival - arrival).abs() <= 2s
    expect app.forecast.next(:sunrise, now) is some(event) and (event.time - sunrise).abs() <= 2s
  }

  expect sides.size == 2
}

test "a live log that has gone quiet leaves the clock alone" {
  var app = pacific(), log = PositionLog.new()
  report(edit app, edit log, departure + 1h, departure + 3h)
  expect app.now(departure + 3h) == departure + 3h
}

test "a log from another day runs on from its latest fix" {
  var app = pacific(), log = PositionLog.new()
  wall = departure + each(24h * 400, -24h * 400)
  report(edit app, edit log, departure + 1h, wall)
  app.follow(log, none, wall + 5s)
  expect app.now(wall + 5s) == departure + 1h + 5s
}

test "so does one from earlier today, once it's seen to be played back" {
  var app = pacific(), log = PositionLog.new()
  report(edit app, edit log, departure + 1h, departure + 5h)
  report(edit app, edit log, departure + 2h, departure + 5h)
  expect app.now(departure + 5h) == departure + 2h
}

test "a log that's emptied gives the flight back to the plan" {
  var app = pacific(), log = PositionLog.new()
  report(edit app, edit log, departure + 1h, departure + 999h)
  app.follow(PositionLog.new(), none, departure)
  expect app.forecast.flight.start == departure and app.now(departure) == departure
}
