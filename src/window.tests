import ./globe { Arc, point }

// Over the equator at this longitude, going north.
fn northbound(longitude: F64, altitude: F64) -> Pose {
  arc = Arc.between(point(0.0, longitude), point(10.0, longitude))
  Pose { position: arc.start, heading: arc.heading, altitude }
}

test "going north, the west is on the left, even on the date line" {
  longitude = each(0.0, 180.0, -180.0)
  pose = northbound(longitude, 11_000.0)
  (west, east) = (point(0.0, longitude - 1.0), point(0.0, longitude + 1.0))
  expect side_facing(pose, west) == :left and bearing(pose, west).is_near(-90.0, 1e-6)
  expect side_facing(pose, east) == :right and bearing(pose, east).is_near(90.0, 1e-6)
}

test "neither side sees straight ahead, behind or below" {
  pose = northbound(30.0, 11_000.0)
  expect side_facing(pose, point(each(1.0, -1.0), each(30.0, 30.17, 29.83))) is none
  expect side_facing(pose, point(each(1.0, -1.0), 30.18)) == :right
  expect side_facing(pose, pose.position) is none
}

test "the ground shows only as far as the horizon" {
  (near, far) = (point(0.0, 3.36), point(0.0, 3.37))
  expect side_showing(northbound(0.0, 11_000.0), near) == :right
  expect side_showing(northbound(0.0, 11_000.0), far) is none
  expect side_showing(northbound(0.0, each(10_000.0, 0.0, -100.0)), near) is none
  expect side_showing(northbound(0.0, 11_000.0), point(0.0, 179.0)) is none
}
