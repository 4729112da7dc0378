test "distances match the published ones" {
  (heathrow, kennedy) = (point(51.470, -0.454), point(40.640, -73.779))
  expect distance_km(heathrow, kennedy).is_near(5540.0, 5.0)
  expect distance_km(point(0.0, 0.0), point(90.0, 0.0)).is_near(10_007.5, 0.1)
}

test "a step over the date line is a short one" {
  expect distance_km(point(0.0, 179.5), point(0.0, -179.5)).is_near(111.2, 0.1)
  expect distance_km(point(35.0, 180.0), point(35.0, -180.0)) < 1e-9
}

test "a point reads back as it was given" (north: Latitude, east: Longitude) {
  place = point(north, east)
  expect latitude(place).is_near(north, 1e-9)
  expect distance_km(place, point(latitude(place), longitude(place))) < 1e-6
}

test "an arc ends where it should" (from: (Latitude, Longitude), to: (Latitude, Longitude)) {
  end = point(to.0, to.1)
  arc = Arc.between(point(from.0, from.1), end)
  (position, heading) = arc.after(arc.length_km)
  expect distance_km(position, end) < 0.001
  expect heading.length().is_near(1.0, 1e-9) and heading.dot(position).is_near(0.0, 1e-9)
}

test "the shortest way from Tokyo to San Francisco curves north of both" {
  arc = Arc.between(point(35.6, 139.8), point(37.6, -122.4))
  (middle, _) = arc.after(arc.length_km / 2.0)
  expect latitude(middle).is_near(48.5, 0.2) and longitude(middle).is_near(-172.2, 0.2)
}

test "the horizon is lower and farther from higher up" {
  expect horizon_km(11_000.0).is_near(374.1, 0.1) and horizon_degrees(11_000.0).is_near(3.36, 0.01)
  expect horizon_km(2.0).is_near(5.05, 0.01)
  expect horizon_km(each(0.0, -400.0)) == 0.0
}

test "points that all but coincide still have a heading of length 1" {
  arc = Arc.between(point(each(5.8463078180384354e-158, 1e-160), 0.0), point(0.0, 0.0))
  expect arc.heading.length().is_near(1.0, 1e-9)
}
