import ./globe { latitude, longitude, point }
import ./samples { at }

test "the sun is over the equator at an equinox, and over a tropic at a solstice" {
  expect latitude(position(at("2024-03-20T03:06:00Z"))).is_near(0.0, 0.01)
  expect latitude(position(at("2024-06-20T20:51:00Z"))).is_near(23.44, 0.01)
  expect latitude(position(at("2024-12-21T09:20:00Z"))).is_near(-23.44, 0.01)
}

test "a sundial is 16 minutes fast in November, and 14 slow in February" {
  expect longitude(position(at("2024-11-03T11:43:33Z"))).is_near(0.0, 0.03)
  expect longitude(position(at("2024-02-11T12:14:12Z"))).is_near(0.0, 0.03)
}

test "on the ground, the sun rises and sets within a minute of the published times" {
  (place, time, is_rising) = each(
    (point(51.507, -0.128), "2024-06-21T04:43:00+01:00", true),  // London
    (point(51.507, -0.128), "2024-06-21T21:22:00+01:00", false),
    (point(40.713, -74.006), "2024-12-21T07:17:00-05:00", true),  // New York
    (point(40.713, -74.006), "2024-12-21T16:32:00-05:00", false),
    (point(-33.868, 151.209), "2024-12-21T05:41:00+11:00", true),  // Sydney
  )

  expect is_up(position(at(time) - 1m), place, 0.0) != is_rising
  expect is_up(position(at(time) + 1m), place, 0.0) == is_rising
}

// The horizon is 3.36° lower there, and the sun climbs 1° in 4 minutes.
test "over the equator at an equinox, the sun rises 13 minutes sooner at 11 km" {
  on_the_ground = at("2024-03-20T06:04:00Z")
  expect not is_up(position(on_the_ground - 1m), point(0.0, 0.0), 0.0)
  expect is_up(position(on_the_ground + 1m), point(0.0, 0.0), 0.0)
  expect not is_up(position(on_the_ground - 14m), point(0.0, 0.0), 11_000.0)
  expect is_up(position(on_the_ground - 13m), point(0.0, 0.0), 11_000.0)
}

test "the sun has a position at any time" (time: Moment) {
  expect position(time).length().is_near(1.0, 1e-9)
}
