import ./flight { Cruise, Flight }
import ./samples { at, flight_over, place }

const noon = "2027-01-09T12:00:00Z"

fn outline(flight: Flight, landmarks: [Place]) -> List<(Text, Side)> {
  find(track.of(flight), landmarks).map(sighting => (sighting.landmark.name, sighting.side))
}

test "landmarks come in order, each on its own side, and only within the horizon" {
  flight = flight_over([(0.0, 170.0), (0.0, -170.0)], noon)
  landmarks = [
    place("South", -1.0, -177.0),
    place("Too far", 3.4, 180.0),
    place("North", 3.3, 179.0),
    place("Underneath", 0.0, 178.0),
    place("Beside the runway", 2.0, 170.0),
  ]

  expect outline(flight, landmarks)
    == [("Beside the runway", :left), ("North", :left), ("South", :right)]
}

test "a landmark that would show from cruising height doesn't during the climb" {
  flight = flight_over([(0.0, 0.0), (0.0, 20.0)], noon)
  expect outline(flight, [place("Behind", 2.5, -1.0)]) == []
}

test "a flight out and back passes a landmark once on each side" {
  flight = flight_over([(0.0, 0.0), (0.0, 20.0), (0.0, 0.0)], noon)
  expect outline(flight, [place("Peak", 1.0, 10.0)]) == [("Peak", :left), ("Peak", :right)]
}

// 300 km off the track, with a horizon of 374.1 km, it shows for 223.5 km either way.
test "a sighting lasts as long as the landmark is inside the horizon" {
  flight = flight_over([(0.0, 0.0), (0.0, 20.0)], noon)
  found = find(track.of(flight), [place("Peak", 300.0 / 111.195, 10.0)])
  expect (found[0].first - flight.start).float_seconds().is_near(888.4 / 880.0 * 3600.0, 3.0)
  expect (found[0].last - found[0].first).float_seconds().is_near(447.1 / 880.0 * 3600.0, 3.0)

  expect ahead(found, :left, found[0].last).size == 1
  expect ahead(found, :left, found[0].last + 1ms).is_empty()
  expect ahead(found, :right, flight.start).is_empty()
}

// A navigator's formulas, in latitude and longitude, which share no geometry with the program.
type Spot = (F64, F64)

fn spot(point: globe.Point) -> Spot { (point.z.clamp(-1.0, 1.0).asin(), point.y.atan2(point.x)) }

fn haversine_km(a: Spot, b: Spot) -> F64 {
  (north, east) = (((b.0 - a.0) / 2.0).sin(), ((b.1 - a.1) / 2.0).sin())
  2.0 * 6371.0 * (north * north + a.0.cos() * b.0.cos() * east * east).sqrt().asin()
}

fn compass(a: Spot, b: Spot) -> F64 {
  north = a.0.cos() * b.0.sin() - a.0.sin() * b.0.cos() * (b.1 - a.1).cos()
  ((b.1 - a.1).sin() * b.0.cos()).atan2(north).to_degrees()
}

// `slack` widens the view, in kilometers and in degrees.
fn navigator_sees(here: Sample, next: Sample, landmark: Place, side: Side, slack: F64) -> Bool {
  (from, to) = (spot(here.pose.position), spot(landmark.point))
  height = here.pose.altitude / 1000.0
  horizon = 6371.0 * ((2.0 * 6371.0 * height + height * height).sqrt() / 6371.0).atan()
  turn = (compass(from, to) - compass(from, spot(next.pose.position))).floor_mod(360.0)
  abeam = if side is :right { 90.0 } else { 270.0 }
  haversine_km(from, to) < horizon + slack and (turn - abeam).abs() < 80.0 + slack
}

type Tenths = Int where -60 <= it <= 60

test "a landmark is promised exactly when a navigator would see it" (
  region: (Bool, Bool),
  course: (Tenths, Tenths),
  offset: (Tenths, Tenths),
) {
  (north, east) = (if region.0 { 80.0 } else { -3.0 }, if region.1 { 179.0 } else { -20.0 })
  near = [(0, 0), course, offset].map(((up, right)) => {
    globe.point(north + F64(up) / 10.0, east + F64(right) / 10.0)
  })

  // The odd offset keeps the landmark from being exactly under the aircraft, where it has no
  // bearing.
  landmark = place("Peak", globe.latitude(near[2]) + 0.0123, globe.longitude(near[2]) + 0.0321)
  cruise = Cruise { speed: 5000.0, altitude: 9000.0 }
  samples = track.of(Flight.new(near[..2], at(noon), 0.0, cruise))
  found = find(samples, [landmark])

  for i in 1..samples.size {
    (here, next) = (samples[i - 1], samples[i])
    for side in Side.all {
      is_promised = found.any(each => each.side == side and each.first <= here.time <= each.last)
      if is_promised { expect navigator_sees(here, next, landmark, side, 0.001) }
      if navigator_sees(here, next, landmark, side, -0.001) { expect is_promised }
    }
  }
}
