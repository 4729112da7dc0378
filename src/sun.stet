// Where the sun is, and whether it's above the horizon at a given height.
import ./globe { Point }

// The top of the sun shows while its center is this far below the horizon, because of its radius
// and of the air, which bends its light.
const rim_degrees = 0.833

// Noon on 1 January 2000, from which the formulas below count their days.
const j2000 = Moment.from_seconds(946_728_000)

// Returns the point that has the sun straight overhead, which is also the direction to the sun.
//
// These are the Astronomical Almanac's short formulas, good to about 0.01° from 1950 to 2050.
pub fn position(time: Moment) -> Point {
  days = (time - j2000).float_seconds() / 86_400.0
  anomaly = turned(357.528 + 0.985_600_3 * days).to_radians()
  correction = 1.915 * anomaly.sin() + 0.020 * (2.0 * anomaly).sin()
  ecliptic = turned(280.460 + 0.985_647_4 * days + correction).to_radians()
  tilt = (23.439 - 0.000_000_4 * days).to_radians()

  declination = (tilt.sin() * ecliptic.sin()).asin().to_degrees()
  right_ascension = (tilt.cos() * ecliptic.sin()).atan2(ecliptic.cos()).to_degrees()
  sidereal_time = turned(280.460_618_37 + 360.985_647_366_29 * days)
  globe.point(declination, right_ascension - sidereal_time)
}

fn turned(degrees: F64) -> F64 { degrees.floor_mod(360.0) }

// Returns how many degrees the sun's center is above level, as seen from `place`.
pub fn elevation(sun: Point, place: Point) -> F64 {
  sun.dot(place).atan2(sun.cross(place).length()).to_degrees()
}

// Whether it's between noon and midnight by the sun at `place`, which is when the sun is to its
// west.
pub fn is_past_noon(sun: Point, place: Point) -> Bool { sun.cross(place).z > 0.0 }

// Returns the elevation at which the sun rises and sets, for someone at this many meters.
pub fn rising_elevation(altitude: F64) -> F64 { -rim_degrees - globe.horizon_degrees(altitude) }

pub fn is_up(sun: Point, place: Point, altitude: F64) -> Bool {
  elevation(sun, place) > rising_elevation(altitude)
}
