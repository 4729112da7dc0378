// Routes and times that the tests share.
import time
import ./flight { Flight, airliner }
import ./globe { Point }
import ./places { Place }
import ./route { Route }
import ./sun

pub fn at(timestamp: Str) -> Moment { time.parse(timestamp) else panic("that's not a time") }

pub fn place(name: Str, latitude: F64, longitude: F64) -> Place {
  Place { name, point: globe.point(latitude, longitude) }
}

// The places are pairs of latitude and longitude, and are named A, B, C and so on.
pub fn route_over(places: [(F64, F64)]) -> Route {
  var named = List<Place>()
  for i, (latitude, longitude) in places { named.push(place(name_of(i), latitude, longitude)) }

  Route.new(named) catch _ { panic("that's not a route") }
}

// Returns the same route as a CSV file.
pub fn route_file(places: [(F64, F64)]) -> Text {
  var text = "name,latitude,longitude\n"
  for i, (latitude, longitude) in places { text.add("{name_of(i)},{latitude},{longitude}\n") }
  text
}

fn name_of(index: Int) -> Text { "{Char(u8('A' + index))}" }

pub fn flight_over(places: [(F64, F64)], departure: Str) -> Flight {
  Flight.planned(route_over(places), at(departure), airliner)
}

pub const new_york = (40.64, -73.78)
pub const london = (51.47, -0.45)
pub const tokyo = (35.55, 139.78)
pub const seattle = (47.45, -122.31)

// Routes that turn, double back or pass the same place twice.
pub table Shape | places: List<(F64, F64)> {
  out_and_back  | [(0.0, 175.0), (0.0, -175.0), (0.0, 175.0)]
  corner        | [(0.0, 10.0), (0.0, 20.0), (10.0, 20.0)]
  bent_return   | [(50.0, 0.0), (55.0, 5.0), (55.0, 14.0), (55.0, 5.0), (50.0, 0.0)]
  zigzag        | [(0.0, 10.0), (0.0, 20.0), (0.4, 10.0), (0.4, 20.0)]
  lollipop      | [(0.0, 1.0), (0.0, 9.0), (2.0, 11.0), (-2.0, 11.0), (0.0, 9.0), (0.0, 1.0)]
  two_laps      | [(0.0, 1.0), (0.0, 6.0), (4.0, 3.0), (0.0, 1.0), (0.0, 6.0), (4.0, 3.0)]
  dogleg        | [(0.0, 170.0), (9.0, 180.0), (0.0, -170.0)]
  long_return   | [(0.0, 175.0), (0.0, -173.0), (0.0, 175.0)]
  sliver        | [(0.0, 1.0), (0.1, 13.0), (-0.1, 13.0), (0.0, 1.0)]
}

// How much of a route has been flown.
pub type Percent = Int where 1 <= it <= 99

// Returns the time of day by the sun on the ground, in hours from 0 to 24.
pub fn sundial_hours(time: Moment, position: Point) -> F64 {
  (12.0 + (globe.longitude(position) - globe.longitude(sun.position(time))) / 15.0).floor_mod(24.0)
}
