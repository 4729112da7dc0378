// Lays the globe flat, with north up, so that a path never jumps from one edge to the other.
import ./globe { Point }

// A position on a map that goes on east and west without end, in degrees. So a path that flies east
// over the date line goes from 179 to 181.
pub data Spot { east: F64, north: F64 }

// Proofs stop at a path of this many points, which would fill 8 GB.
const max_spots = 500_000_000

// Whether the two are whole turns apart.
spec fn is_same_meridian(east: F64, longitude: F64) -> Bool {
  any turns: F64 { identical(east, longitude + 360.0 * turns.round()) }
}

// Whether the spot is where this point belongs, on one of the copies of the map.
spec fn Spot.shows(self, point: Point) -> Bool {
  identical(@north, globe.latitude(point)) and is_same_meridian(@east, globe.longitude(point))
}

// Whether no step goes the long way around, as one from 179 to -179 would.
pub spec fn is_unbroken(spots: [Spot]) -> Bool {
  spots.size > max_spots
    or every i in 1..spots.size { (spots[i].east - spots[i - 1].east).abs() <= 180.001 }
}

// Adds whole turns to a longitude, to bring it as close as it can come to `near`.
fn nearest_longitude(longitude: F64, near: F64) -> F64 {
  // It's never the long way around, even after a million turns.
  claim if longitude.abs() <= 360.0 and near.abs() <= 1e11 { (result - near).abs() <= 180.001 }
  claim is_same_meridian(result, longitude)

  longitude + 360.0 * ((near - longitude) / 360.0).round()
}

// Returns the copy of `point` that's nearest to the longitude `near`.
fn spot_near(point: Point, near: F64) -> Spot {
  claim result.shows(point)
  claim if near.abs() <= 1e11 { (result.east - near).abs() <= 180.001 }

  Spot { east: nearest_longitude(globe.longitude(point), near), north: globe.latitude(point) }
}

// Places each point of a path beside the one before it.
pub fn unroll(path: [Point]) -> List<Spot> {
  claim result.size == path.size and every i, spot in result { spot.shows(path[i]) }
  claim is_unbroken(result)

  var spots = List<Spot>(), near = 0.0
  for done, point in path {
    invariant is_unbroken(spots) and (done == 0 or identical(near, spots[done - 1].east))
    invariant if done <= max_spots { near.abs() <= 181.0 * F64(done) }

    spot = spot_near(point, near)
    proof drifts_slowly(near, spot.east, done)
    spots.push(spot)
    near = spot.east
  }

  spots
}

proof fn drifts_slowly(near: F64, east: F64, steps: Int) {
  claim if 0 <= steps <= max_spots and near.abs() <= 181.0 * F64(steps) {
    near.abs() <= 1e11
      and ((east - near).abs() > 180.001 or east.is_nan() or east.abs() <= 181.0 * F64(steps + 1))
  }
}

pub table Zoom | next: Zoom {
  route        | :nearby
  nearby       | :world
  world        | :route
}

// The part of the map that's shown, in degrees.
pub data Viewport { west: F64, north: F64, width: F64, height: F64 }

// This is a little more than the horizon spans from an airliner.
const nearby_degrees = 8.0

// It leaves room around the route for the names at its ends.
const margin = 1.3

// `aspect` is the width of the picture divided by its height.
pub fn Viewport.new(zoom: Zoom, path: [Spot], aircraft: Spot, aspect: F64) -> Viewport {
  var (low, high) = (aircraft, aircraft)
  if zoom is not :nearby {
    for spot in path {
      low = Spot { east: min(low.east, spot.east), north: min(low.north, spot.north) }
      high = Spot { east: max(high.east, spot.east), north: max(high.north, spot.north) }
    }
  }

  center = Spot { east: (low.east + high.east) / 2.0, north: (low.north + high.north) / 2.0 }
  (wide, tall) = ((high.east - low.east) * margin, (high.north - low.north) * margin)
  whole_width = max(wide, 360.0)
  if zoom is :world { return around(center, whole_width, 180.0) }

  // A degree of longitude shrinks toward the poles. This keeps shapes true in the middle.
  stretch = aspect / max(center.north.to_radians().cos(), 0.1)
  height = max(max(tall, wide / stretch), nearby_degrees)
  around(center, min(height * stretch, whole_width), min(height, 180.0))
}

// Slides the viewport if it would go past a pole.
fn around(center: Spot, width: F64, height: F64) -> Viewport {
  north = (center.north + height / 2.0).clamp(height - 90.0, 90.0)
  Viewport { west: center.east - width / 2.0, north, width, height }
}

// Returns how far across and how far down a spot is, where 0 to 1 is inside the viewport.
pub fn Viewport.locate(self, spot: Spot) -> (F64, F64) {
  ((spot.east - @west) / @width, (@north - spot.north) / @height)
}

pub fn Viewport.spot_at(self, across: F64, down: F64) -> Spot {
  Spot { east: @west + across * @width, north: @north - down * @height }
}

pub fn Viewport.nearest(self, point: Point) -> Spot { spot_near(point, @west + @width / 2.0) }
