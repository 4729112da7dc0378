// What can be seen from each side of the aircraft.
import ./flight { Pose }
import ./globe { Point }

pub table Side | title: Str {
  left         | "Left window"
  right        | "Right window"
}

// A side window can't see along the fuselage, within this angle of the nose or the tail.
pub const blind_degrees = 10.0
const blind_slope = blind_degrees.to_radians().tan()

// Something that's straight below or above is on neither side, whatever rounding says.
const rounding = 1e-9

// Returns the side whose windows face `target`, which is a point on the ground or the sun.
pub fn side_facing(pose: Pose, target: Point) -> Side? {
  leftward = target.dot(pose.position.cross(pose.heading))
  hidden = target.dot(pose.heading).abs() * blind_slope + rounding
  if leftward > hidden { :left } else if leftward < -hidden { :right } else { none }
}

// Returns the angle from the nose to `target`, from -180° on the left to 180° on the right.
pub fn bearing(pose: Pose, target: Point) -> F64 {
  target.dot(pose.heading.cross(pose.position)).atan2(target.dot(pose.heading)).to_degrees()
}

// Whether a point on the ground is inside the horizon and on this side. It shares no helper with
// `side_showing`, so that a slip in one of those doesn't pass for the truth.
pub spec fn is_in_sight(pose: Pose, ground: Point, side: Side) -> Bool {
  leftward = ground.dot(pose.position.cross(pose.heading))
  ground.dot(pose.position) >= 6371.0 / (6371.0 + max(pose.altitude, 0.0) / 1000.0) and match side {
    :left => leftward > 0.0
    :right => leftward < 0.0
  }
}

// Returns the side from which a point on the ground can be seen, if there is one.
pub fn side_showing(pose: Pose, ground: Point) -> Side? {
  claim if result is some(side) { is_in_sight(pose, ground, side) }

  is_within_horizon = ground.dot(pose.position) >= globe.horizon_cosine(pose.altitude)
  if is_within_horizon { side_facing(pose, ground) } else { none }
}
