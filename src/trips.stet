// The invented trips and the landmarks that come with the program.
import ./flight { Cruise, Flight }
import ./forecast { Forecast }
import ./places { Place }
import ./route { Route }

pub type Trip =
  | tokyo_seattle
  | new_york_london
  | london_singapore
  | los_angeles_sydney
  | dubai_san_francisco
  | auckland_santiago

// Each trip has a file here that's named after it.
const route_files = embed "../data/trips/"
const landmark_list: [u8] = embed "../data/landmarks.csv"

pub fn Trip.route(self) -> Route {
  file = route_files.first_where(each => each.0 == "{@name}.csv") else panic("each trip has a file")
  route.parse(file.1.utf8_lossy()) catch e { panic("a built-in route is wrong: {e}") }
}

pub fn landmarks() -> List<Place> {
  places.parse(landmark_list.utf8_lossy()) catch e { panic("a built-in landmark is wrong: {e}") }
}

// Chooses the trip to show someone who didn't ask for one: the first that flies into a sunrise.
pub fn choose(departure: Moment, cruise: Cruise) -> Trip {
  for trip in Trip.all {
    forecast = Forecast.new(Flight.planned(trip.route(), departure, cruise), [])
    if forecast.next(:sunrise, departure) is not none { return trip }
  }

  Trip.all[0]
}
