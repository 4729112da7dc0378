// Where the aircraft will be at each moment, from a start to its landing.
//
// It follows great circles at a steady ground speed. It climbs to its cruising height, and comes
// down to sea level at the last point.
import ./globe { Arc, Point }
import ./route { Route }

// Kilometers an hour over the ground.
pub type Speed = F64 where 50.0 <= it <= 5000.0, "must be from 50 to 5000"

// Meters above sea level. Some airfields are below it.
pub type Altitude = F64 where -500.0 <= it <= 30_000.0, "must be from -500 to 30000"

pub data Cruise { speed: Speed, altitude: Altitude }

pub const airliner = Cruise { speed: 880.0, altitude: 11_000.0 }

const climb_meters_per_km = 45.0
const descent_meters_per_km = 52.0  // the usual slope of 3°

// Where an aircraft is, which way it's going, and how high it is in meters.
pub data Pose { position: Point, heading: Point, altitude: F64 }

type Leg { arc: Arc, starts_at_km: F64 }

pub type Flight {
  pub readonly start: Moment,
  pub readonly arrival: Moment,
  pub readonly length_km: F64,
  pub readonly cruise: Cruise,
  start_altitude: Altitude,
  legs: List<Leg>,
} where start <= arrival, legs.size >= 1
  claim if @arrival - @start > 1s { 0.01 <= @length_km <= 1e20 }

// `==` alone wouldn't say that a NaN is itself, and `identical` alone would tell 0 from -0.
pub spec fn is_same<T: Exact + Equal>(a: T, b: T) -> Bool { a == b or identical(a, b) }

// Whether the flight's first leg begins at this time, place and height.
pub spec fn Flight.leaves(self, time: Moment, position: Point, altitude: F64) -> Bool {
  @start == time and is_same(@legs[0].arc.start, position) and @start_altitude == altitude
}

spec fn km_along(path: [Point]) -> F64 {
  if path.size < 2 { return 0.0 }
  last = path.size - 1
  km_along(path[..last]) + globe.distance_km(path[last - 1], path[last])
}

pub fn Flight.new(path: [Point], start: Moment, altitude: Altitude, cruise: Cruise) -> Flight {
  require path.size >= 2
  claim result.leaves(start, path[0], altitude)

  // The landing depends on the lengths of the legs, and not on where they are.
  claim (km_along(path) / cruise.speed * 3600.0).round().to_int(0, Int.max_value()) is some(seconds)
    and result.arrival == start + Duration.from_seconds(seconds)

  var legs = List<Leg>(), length_km = 0.0
  for i in 1..path.size {
    invariant legs.size == i - 1 and (legs.is_empty() or identical(legs[0].arc.start, path[0]))
    invariant identical(length_km, km_along(path[..i]))

    arc = Arc.between(path[i - 1], path[i])
    legs.push(Leg { arc, starts_at_km: length_km })
    length_km += arc.length_km
  }

  seconds = (length_km / cruise.speed * 3600.0).round().to_int(0, Int.max_value())
    else panic("a path has a finite length")
  arrival = start + Duration.from_seconds(seconds)
  proof takes_some_distance(length_km, cruise.speed, seconds)
  Flight { start, arrival, length_km, cruise, start_altitude: altitude, legs }
}

proof fn takes_some_distance(km: F64, speed: Speed, seconds: Int) {
  require (km / speed * 3600.0).round().to_int(0, Int.max_value()) == seconds
  claim if seconds >= 2 { 0.01 <= km <= 1e20 }
}

// The whole of a route, from the ground at its origin.
pub fn Flight.planned(route: Route, departure: Moment, cruise: Cruise) -> Flight {
  Flight.new(route.points(), departure, 0.0, cruise)
}

pub fn Flight.time_left(self, now: Moment) -> Duration {
  // It runs down with the clock, wherever the aircraft is.
  claim now + result == max(now, @arrival)

  max(@arrival - now, 0s)
}

// Returns the moment of the flight that's nearest to `time`.
pub fn Flight.nearest_time(self, time: Moment) -> Moment { min(max(time, @start), @arrival) }

// The aircraft waits at the start until it leaves, and stays at the end once it has landed.
pub fn Flight.km_flown(self, time: Moment) -> F64 {
  if time >= @arrival { return @length_km }
  if time <= @start { return 0.0 }
  @length_km * (time - @start).float_seconds() / (@arrival - @start).float_seconds()
}

pub fn Flight.km_left(self, time: Moment) -> F64 { @length_km - @km_flown(time) }

pub fn Flight.pose_at(self, time: Moment) -> Pose {
  // The climb and the descent don't change the height at the start, unless the aircraft has as good
  // as landed.
  claim if time == @start and @arrival - @start > 1s {
    (result.altitude - @start_altitude).abs() <= 0.001
  }

  @pose_after(@km_flown(time))
}

fn Flight.pose_after(self, km: F64) -> Pose {
  // The first leg starts at 0, so it's always among those that have begun.
  leg = @legs[@legs.partition_point(each => each.starts_at_km <= km) - 1]
  (position, heading) = leg.arc.after(km - leg.starts_at_km)
  Pose { position, heading, altitude: @altitude_after(km) }
}

fn Flight.altitude_after(self, km: F64) -> F64 {
  claim if km == 0.0 and 0.01 <= @length_km <= 1e20 { (result - @start_altitude).abs() <= 0.001 }

  climbing = @start_altitude + km * climb_meters_per_km
  ceiling = max(@cruise.altitude, @start_altitude)

  // An aircraft that starts above the usual slope has to come down more steeply.
  slope = max(descent_meters_per_km, @start_altitude / max(@length_km, route.same_place_km))
  min(min(climbing, ceiling), (@length_km - km) * slope)
}

// Returns the corners of the flight between two distances from its start, including both ends.
pub fn Flight.corners(self, from_km: F64, to_km: F64) -> List<Point> {
  turns = @legs.filter(leg => from_km < leg.starts_at_km < to_km).map(leg => leg.arc.start)
  [@pose_after(from_km).position] + turns + [@pose_after(to_km).position]
}
