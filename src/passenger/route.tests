// What the screen says of where a log is on its route, and of when it will land.
import server/scenarios
import ../log_lines { line_of, lines_between, march }
import ../samples { Shape }
import ./display { Display, equator, follow_log, no_sunrise, on_a_machine }

const round_trip = [(0.0, 10.0), (0.0, 20.0), (0.0, 10.0)]

fn Display.lands_near(self, left: Duration) -> Bool {
  (_, some(rest)) = @screen().text().cut_text("Lands in ") else return false
  parts = rest[..7].split(':').filter_map(part => part.to_int())
  (1h * parts[0] + 1m * parts[1] + 1s * parts[2] - left).abs() <= 2m
}

fn Display.km_to_go(self) -> Int? {
  (before, some(_)) = @screen().text().cut_text(" km to go") else return none
  (try before.words().last()).replace(",", "").to_int()
}

// Which leg we're on

test "circling on the way out uses up none of a round trip" with scenarios {
  circles = each(3, 1)
  takeoff = march("03:10") - 8m * circles
  var log = lines_between(takeoff, takeoff + 30m, (0.0, 10.0), altitude: 0.0, climb: 650.0)
  for k in 1..=8 * circles {
    angle = F64(45 * k).to_radians()
    log.add(line_of(takeoff + 30m + 1m * k, 0.17 * (1.0 - angle.cos()), 13.9 + 0.17 * angle.sin()))
  }

  on_a_machine(() => {
    log.add(lines_between(march("03:41"), march("04:06"), (0.0, 14.03)))
    display = follow_log(log, round_trip)
    expect display.shows(" 1,414 km to go") and display.shows("Lands in 1:37:51")
    expect display.shows("Sunrise is in 39 min")
    expect display.alarm_row() == "Alarm in 11 min, for the sunrise"

    log.add(lines_between(march("04:07"), march("04:20"), (0.0, 17.41)))
    expect follow_log(log, round_trip).shows(" 1,212 km to go")
    log.add(lines_between(march("04:21"), march("04:26"), (0.0, 19.23)))
    log.add(lines_between(march("04:27"), march("04:48"), (0.0, 19.99), (0.0, -0.13)))
    expect follow_log(log, round_trip).shows(" 807 km to go")
  })
}

test "a log that misses the start is on the leg that it follows" with scenarios {
  takeoff = march("00:00") - 42m
  before = each("", lines_between(takeoff, takeoff + 30m, (0.0, 10.0), altitude: 0.0, climb: 650.0))
  on_a_machine(() => {
    display = follow_log(
      before + lines_between(march("02:00"), march("02:30"), (0.4, 11.0)),
      Shape.zigzag.places,
    )
    expect display.shows("Lands in 0:39:14") and display.shows(" 567 km to go")
    expect display.shows(no_sunrise) and display.alarm_row() == "Alarm in 10 min, for the landing"
  })
}

test "a log that follows a zigzag's first leg, or only drifts from it, is on that leg"
    with scenarios {
  (log, left) = each(
    (lines_between(march("02:00"), march("02:30"), (0.0, 11.0)), "2,792"),
    (
      lines_between(
        march("02:00"),
        march("02:30"),
        (0.0, 10.0),
        (0.01, 0.13),
        altitude: 0.0,
        climb: 650.0,
      ),
      "2,904",
    ),
  )

  on_a_machine(() => {
    expect follow_log(log, Shape.zigzag.places).shows(" {left} km to go")
  })
}

test "between two legs, we're on the one that skips less, while it fits about as well"
    with scenarios {
  (north, km_left, slack) = each((0.25, 2792, 2), (0.3, 567, 0))
  on_a_machine(() => {
    log = lines_between(march("02:00"), march("02:30"), (north, 11.0))
    expect follow_log(log, Shape.zigzag.places).km_to_go() is some(km)
      and (km - km_left).abs() <= slack
  })
}

test "on a short hop, an aircraft on the ground has landed only within 8 km of the destination"
    with scenarios {
  (east, header) = each((10.08, "Landed"), (10.02, "Lands in 0:00:36"))
  on_a_machine(() => {
    expect follow_log(line_of(march("12:00"), 0.0, east, 0.0), equator(to: 10.1)).shows(header)
  })
}

// The speed through a turn

test "a turn in a silence doesn't change the speed, whether or not we cut it" with scenarios {
  time = march(each("03:24", "03:16"))
  on_a_machine(() => {
    log = lines_between(march("02:30"), march("02:56"), (0.0, 14.8)) + line_of(time, 1.82, 20.0)
    display = follow_log(log, Shape.corner.places)
    expect display.lands_near(1h + 2m + 55s) and display.shows(no_sunrise)
    expect display.alarm_row().ends_with("for the landing")
  })
}

test "a turn doesn't change the speed in a log that has a line every 10 minutes" with scenarios {
  places = [(0.0, 15.45), (0.0, 16.75), (0.0, 18.05), (0.0, 19.35), (0.65, 20.0)]
  log = List.filled_by(5, i => line_of(march("02:35") + 10m * i, places[i].0, places[i].1)).join("")
  on_a_machine(() => {
    expect follow_log(log, Shape.corner.places).lands_near(1h + 11m + 55s)
  })
}

test "passing a round trip's far end in a silence doesn't change the speed" with scenarios {
  out = lines_between(march("02:20"), march("02:52"), (0.0, 14.8))
  back = lines_between(march("03:14"), march("03:19"), (0.0, 18.18), (0.0, -0.13))
  on_a_machine(() => {
    display = follow_log(out + back, round_trip)
    expect display.shows(" 837 km to go") and display.shows(no_sunrise)
    expect display.lands_near(57m + 55s)
  })
}

test "an aircraft that really is slow keeps its speed through a silence" with scenarios {
  before = lines_between(march("02:30"), march("02:56"), (0.0, 12.0), (0.0, 0.09))
  on_a_machine(() => {
    display = follow_log(before + line_of(march("03:24"), 0.0, 16.86), Shape.corner.places)
    expect display.shows("Lands in 2:26:00")
  })
}
