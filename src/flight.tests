import ./globe { Latitude, Longitude, distance_km, point }
import ./samples { at, flight_over, london, new_york, seattle, tokyo }

const noon = "2027-01-09T12:00:00Z"

test "a flight takes its distance divided by its speed" {
  flight = flight_over([new_york, london], noon)
  expect (flight.time_left(at(noon)) - (6h + 18m)).abs() < 1m
  expect flight.time_left(flight.arrival + 1h) == 0s
}

test "a flight waits at the origin, cruises, and ends on the ground at the destination" {
  flight = flight_over([new_york, london], noon)
  (waiting, landed) = (flight.pose_at(flight.start - 1h), flight.pose_at(flight.arrival + 1h))
  expect distance_km(waiting.position, point(new_york.0, new_york.1)) < 0.001
  expect distance_km(landed.position, point(london.0, london.1)) < 0.001
  expect waiting.altitude == 0.0 and landed.altitude == 0.0
  expect flight.pose_at(flight.start + 3h).altitude == 11_000.0
}

test "an aircraft climbs 45 m a kilometer, and descends at 3°" {
  flight = flight_over([new_york, london], noon)
  expect flight.pose_after(100.0).altitude.is_near(4500.0, 1.0)
  expect flight.pose_after(flight.length_km - 100.0).altitude
    .is_near(100_000.0 * 3.0.to_radians().tan(), 50.0)
}

test "a short hop never reaches cruising height" {
  flight = flight_over([(0.0, 0.0), (0.0, 1.0)], noon)
  expect 2000.0 < flight.pose_at(flight.start + 4m).altitude < 3000.0
}

test "an aircraft that's high and close starts at its real height" {
  flight = Flight.new([point(0.0, 0.0), point(0.0, 0.5)], at(noon), 9000.0, airliner)
  expect flight.pose_at(flight.start).altitude.is_near(9000.0, 0.001)
  expect flight.pose_at(flight.arrival).altitude == 0.0
}

test "an aircraft that's already there has landed" {
  flight = Flight.new([point(1.0, 2.0), point(1.0, 2.0)], at(noon), 30.0, airliner)
  expect flight.arrival == at(noon) and flight.pose_at(at(noon)).altitude == 0.0
}

test "every minute covers the same ground, over the date line or the pole" {
  places = each([tokyo, seattle], [seattle, tokyo], [(70.0, 10.0), (70.0, -170.0)])
  flight = flight_over(places, noon)
  for minute in 0..(flight.arrival - flight.start) / 1m {
    now = flight.start + 1m * minute
    km = distance_km(flight.pose_at(now).position, flight.pose_at(now + 1m).position)
    expect km.is_near(880.0 / 60.0, 0.01)
    expect flight.time_left(now) - flight.time_left(now + 1m) == 1m
  }
}

test "a path takes as long wherever the date line falls" (
  places: [(Latitude, Longitude); 3],
  shift: Longitude,
) {
  here = places.map(((north, east)) => point(north, east))
  there =
    places.map(((north, east)) => point(north, (east + shift + 180.0).floor_mod(360.0) - 180.0))
  arrivals = [here, there].map(path => Flight.new(path, at(noon), 0.0, airliner).arrival)

  // Each is rounded to a second.
  expect (arrivals[0] - arrivals[1]).abs() <= 1s
}

test "a path takes exactly as long with Greenwich in place of the date line" (
  first: [(Latitude, Longitude); 2],
  rest: List<(Latitude, Longitude)>,
) {
  here = (first[..] + rest).map(((north, east)) => point(north, east))
  there = here.map(place => Point { x: -place.x, y: -place.y, z: place.z })
  expect Flight.new(here, at(noon), 0.0, airliner).arrival
    == Flight.new(there, at(noon), 0.0, airliner).arrival
}

test "the path to draw has short steps, and goes through each waypoint" {
  flight = flight_over([tokyo, (50.0, 180.0), seattle], noon)
  path = globe.curve_through(flight.corners(0.0, flight.length_km))
  for i in 1..path.size { expect distance_km(path[i - 1], path[i]) < 40.001 }
  for (north, east) in [tokyo, (50.0, 180.0), seattle] {
    expect path.any(each => distance_km(each, point(north, east)) < 0.001)
  }

  expect globe.curve_through(flight.corners(100.0, 100.0)).size == 1
  expect globe.curve_through(flight.corners(100.0, 200.0)).size == 4
}
