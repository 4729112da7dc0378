// What can be seen from each side of the aircraft.
import ./flight { Pose }
import ./globe { Point }

pub table Side | title: Str {
  left         | "Left window"
  right        | "Right window"
}

// A side window can't see along the fuselage, within this angle of the nose or the tail.
pub const blind_degrees = 10.0
const blind_slope = blind_degrees.to_radians().tan()

// Something that's straight below or above is on neither side, whatever rounding says.
const rounding = 1e-9

// Whether `target` is on this side, and more than 10° from the nose and the tail. Like
// `is_in_sight`, it shares no helper or constant with the code that it checks, so that a slip in
// one of those doesn't pass for the truth.
pub spec fn faces(pose: Pose, target: Point, side: Side) -> Bool {
  leftward = target.dot(pose.position.cross(pose.heading))
  tan_10_degrees = 0.176_326_980_708_464_98
  blind = target.dot(pose.heading).abs() * tan_10_degrees + 1e-9
  match side {
    :left => leftward > blind
    :right => leftward < -blind
  }
}

// Returns the side whose windows face `target`, which is a point on the ground or the sun.
pub fn side_facing(pose: Pose, target: Point) -> Side? {
  claim every side: Side { (result == side) == faces(pose, target, side) }

  leftward = target.dot(pose.position.cross(pose.heading))
  hidden = target.dot(pose.heading).abs() * blind_slope + rounding
  if leftward > hidden { :left } else if leftward < -hidden { :right } else { none }
}

// Returns the angle from the nose to `target`, from -180° on the left to 180° on the right.
pub fn bearing(pose: Pose, target: Point) -> F64 {
  target.dot(pose.heading.cross(pose.position)).atan2(target.dot(pose.heading)).to_degrees()
}

// Whether a point on the ground is inside the horizon, and this side faces it.
pub spec fn is_in_sight(pose: Pose, ground: Point, side: Side) -> Bool {
  ground.dot(pose.position) >= 6371.0 / (6371.0 + max(pose.altitude, 0.0) / 1000.0)
    and faces(pose, ground, side)
}

// Returns the side from which a point on the ground can be seen, if there is one.
pub fn side_showing(pose: Pose, ground: Point) -> Side? {
  claim every side: Side { (result == side) == is_in_sight(pose, ground, side) }

  is_within_horizon = ground.dot(pose.position) >= globe.horizon_cosine(pose.altitude)
  if is_within_horizon { side_facing(pose, ground) } else { none }
}
