// How high the sun is for an aircraft, and whether it's up.
import ./flight { Flight }
import ./globe { Point }
import ./sun

// Returns how many degrees the sun is above the horizon, for someone who's this high over `place`.
// It's above 0 where the forecast says that the sun is up.
pub fn sun_height(sun_position: Point, place: Point, altitude: F64) -> F64 {
  sun.elevation(sun_position, place) - sun.rising_elevation(altitude)
}

pub fn sun_height_from(flight: Flight, time: Moment) -> F64 {
  pose = flight.pose_at(time)
  sun_height(sun.position(time), pose.position, pose.altitude)
}

pub fn is_sun_up(flight: Flight, time: Moment) -> Bool { sun_height_from(flight, time) > 0.0 }
