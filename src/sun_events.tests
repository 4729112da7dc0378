import ./flight { Flight, airliner }
import ./globe
import ./samples { at, flight_over, london, new_york, seattle, tokyo }

fn events_of(flight: Flight) -> List<SunEvent> { find(track.of(flight)) }

fn outline(flight: Flight) -> List<(Crossing, Side?)> {
  events_of(flight).map(event => (event.crossing, event.side))
}

test "a winter red-eye to London has its sunrise on the right" {
  flight = flight_over([new_york, london], "2027-01-09T22:00:00-05:00")
  expect outline(flight) == [(:sunrise, :right)]
}

test "a summer red-eye to London has its sunrise on the left" {
  flight = flight_over([new_york, london], "2027-06-21T22:00:00-04:00")
  expect outline(flight) == [(:sunrise, :left)]
}

test "a flight that lands before dawn has no sunrise" {
  expect outline(flight_over([new_york, london], "2027-01-09T18:30:00-05:00")) == []
}

test "a flight can have a whole night" {
  expect outline(flight_over([tokyo, seattle], "2027-01-09T16:30:00+09:00")).map(event => event.0)
    == [:sunset, :sunrise]
}

test "the sun that has just set rises again as the aircraft climbs" {
  flight = flight_over([(0.0, 0.0), (-1.0, -15.0)], "2024-03-20T18:12:00Z")
  expect outline(flight).first() == (:sunrise, none)
}

test "over the pole the sun neither rises in winter nor sets in summer" {
  departure = each("2026-12-21T00:00:00Z", "2027-06-21T00:00:00Z")
  expect outline(flight_over([(78.0, 15.0), (78.0, -165.0)], departure)) == []
}

// The sun is at 180° at 00:07 UTC. It rises 94.2° west of there, 90° plus its rim and the lower
// horizon, and that line comes to meet the aircraft at 15° an hour.
test "along the equator, sunrise comes when arithmetic says" {
  flight = flight_over([(0.0, 40.0), (0.0, 100.0)], "2024-03-20T00:07:30Z")
  hours = (180.0 - 94.2 - 40.0) / (15.0 + 880.0 / 111.195)
  expect (events_of(flight)[0].time - flight.start).float_seconds().is_near(hours * 3600.0, 10.0)
}

// Moving a flight 15° east and an hour earlier leaves it in the same light. The sun itself drifts
// a little in those hours.
test "the wait for the sun is the same when the flight is moved across the date line" {
  hours = each(9, 12, 13, 15)
  departure = at("2026-12-21T15:30:00Z")
  path = [(40.0, -30.0), (45.0, 10.0), (35.0, 100.0)]
  here = Flight.new(path.map(((north, east)) => globe.point(north, east)), departure, 0.0, airliner)
  moved = path.map(((north, east)) => {
    globe.point(north, (east + 15.0 * F64(hours) + 180.0).floor_mod(360.0) - 180.0)
  })

  there = Flight.new(moved, departure - 1h * hours, 0.0, airliner)

  expect outline(here).size == 2 and outline(there) == outline(here)
  for i, event in events_of(there) {
    expect ((event.time - there.start) - (events_of(here)[i].time - here.start)).abs() < 20s
  }
}

test "the next sunrise is the first that hasn't happened" {
  events = events_of(flight_over([tokyo, seattle], "2027-01-09T16:30:00+09:00"))
  sunrise = events[1].time
  expect next(events, :sunrise, sunrise - 1ms)?.time == sunrise
  expect next(events, :sunrise, sunrise) is none and next(events, :sunset, sunrise - 1s) is none
}

// The sun goes 15° west an hour and the aircraft 7.9° east, so a day on board is 15 h 43 min.
test "a flight of two days misses no sunrise or sunset" {
  equator = [(0.0, 0.0), (0.0, 120.0), (0.0, -120.0), (0.0, 20.0)]
  events = events_of(flight_over(equator, "2024-03-20T00:00:00Z"))
  expect events.map(event => event.crossing)
    == [:sunrise, :sunset, :sunrise, :sunset, :sunrise, :sunset]
  day_seconds = 3600.0 * 360.0 / (15.0 + 880.0 / 111.195)
  for i in 2..events.size {
    expect (events[i].time - events[i - 2].time).float_seconds().is_near(day_seconds, 15.0)
  }
}
