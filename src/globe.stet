// Geometry on a round Earth.
//
// A point is a unit vector, and longitudes exist only where one is read or shown. So nothing that's
// built on this module has to know that there's a date line, or a pole.
import vectors { Vec3, vec3 }

pub const earth_radius_km = 6371.0

pub type Latitude = F64 where -90.0 <= it <= 90.0, "must be from -90 to 90"
pub type Longitude = F64 where -180.0 <= it <= 180.0, "must be from -180 to 180"

// A unit vector from the Earth's center, or a unit direction along its surface.
pub type Point = Vec3<F64>

// Proofs can't follow a sine, so they rely on this in place of a point's length.
pub fn fits_cube(place: Point, limit: F64) -> Bool {
  place.x.abs() <= limit and place.y.abs() <= limit and place.z.abs() <= limit
}

// The angles are in degrees. A longitude may go past 180, and then continues around the globe.
pub fn point(latitude: F64, longitude: F64) -> Point {
  (north, east) = (latitude.to_radians(), longitude.to_radians())
  vec3(north.cos() * east.cos(), north.cos() * east.sin(), north.sin())
}

pub fn latitude(place: Point) -> F64 { place.z.atan2(place.x.hypot(place.y)).to_degrees() }
pub fn longitude(place: Point) -> Longitude { place.y.atan2(place.x).to_degrees() }

// The distance along the surface. Unlike an arc cosine, this stays accurate for near neighbors.
pub fn distance_km(from: Point, to: Point) -> F64 {
  from.cross(to).length().atan2(from.dot(to)) * earth_radius_km
}

// The distance from the first point to the last, by way of the others.
pub fn km_through(points: [Point]) -> F64 {
  var km = 0.0
  for i in 1..points.size { km += distance_km(points[i - 1], points[i]) }
  km
}

// A stretch of a great circle, which leaves `start` in the direction `heading`.
pub data Arc { start: Point, heading: Point, length_km: F64 }

// Returns the shortest way between two points. If they coincide or are opposite, every heading is
// as good as any other.
pub fn Arc.between(start: Point, end: Point) -> Arc {
  // A vector that's shorter than rounding can't be scaled to length 1 accurately.
  toward = start.cross(end).cross(start)
  unit = if toward.length() > F64.epsilon() { toward.normalize() } else { none }
  heading = unit else start.unit_perpendicular() else panic("a point has length 1")
  Arc { start, heading, length_km: distance_km(start, end) }
}

// Returns the position and the heading after going `km` from the start.
pub fn Arc.after(self, km: F64) -> (Point, Point) {
  angle = km / earth_radius_km
  (cos, sin) = (angle.cos(), angle.sin())
  (@start * cos + @heading * sin, @heading * cos - @start * sin)
}

// Returns how far along the arc it comes nearest to `place`.
pub fn Arc.nearest_km(self, place: Point) -> F64 {
  (middle, heading) = @after(@length_km / 2.0)
  past_middle = place.dot(heading).atan2(place.dot(middle)) * earth_radius_km
  (@length_km / 2.0 + past_middle).clamp(0.0, @length_km)
}

// Points that are this close can be joined by straight lines on a map.
const curve_step_km = 40.0

// Returns points along the great circles from each corner to the next, with the corners themselves.
pub fn curve_through(corners: [Point]) -> List<Point> {
  var points = List<Point>()
  for i in 1..corners.size {
    arc = Arc.between(corners[i - 1], corners[i])
    var km = 0.0
    while km < arc.length_km {
      points.push(arc.after(km).0)
      km += curve_step_km
    }
  }

  points + corners.last_items(1)
}

// Returns the cosine of `horizon_degrees`. At sea level and below it, the horizon is underfoot.
pub fn horizon_cosine(altitude: F64) -> F64 {
  earth_radius_km / (earth_radius_km + max(altitude, 0.0) / 1000.0)
}

// Returns how far the horizon is below level, from this many meters up. It's also how far away the
// horizon is, as an angle at the Earth's center.
pub fn horizon_degrees(altitude: F64) -> F64 { horizon_cosine(altitude).acos().to_degrees() }

pub fn horizon_km(altitude: F64) -> F64 { horizon_cosine(altitude).acos() * earth_radius_km }
