// The places that a flight passes over, from the origin to the destination.
import math { pi }
import ./globe { Point }
import ./places { Place }

// Points that are closer than this are the same place.
pub const same_place_km = 0.01

pub type Route { pub readonly waypoints: List<Place> } where waypoints.size >= 2

pub type RouteError = too_short | opposite(from: Text, to: Text)

pub RouteError is Shown {
  fn text(self) -> Text {
    match self {
      :too_short => "a route needs at least two different places"
      :opposite(from, to) =>
        "{from} and {to} are on opposite sides of the Earth, so add a place between them"
    }
  }
}

// A place that repeats the one before it is left out, since there's no heading between the two.
pub fn Route.new(places: [Place]) -> Route {
  var waypoints = List<Place>()
  for place in places {
    if waypoints.last() is some(previous) {
      km = globe.distance_km(previous.point, place.point)
      if km < same_place_km { continue }
      if km > pi * globe.earth_radius_km - same_place_km {
        fail RouteError.opposite(previous.name, place.name)
      }
    }

    waypoints.push(place)
  }

  if waypoints.size < 2 { fail RouteError.too_short }
  Route { waypoints }
}

pub fn parse(text: Str) -> Route { Route.new(places.parse(text)) }

pub fn Route.points(self) -> List<Point> { @waypoints.map(place => place.point) }
pub fn Route.origin(self) -> read Place { @waypoints[0] }
pub fn Route.destination(self) -> read Place { @waypoints[@waypoints.size - 1] }
