import ./flight { airliner }
import ./samples { at }
import ./window { Side }

test "every trip has landmarks on both sides" {
  flight = Flight.planned(each(Trip.all).route(), at("2027-01-09T12:00:00Z"), airliner)
  forecast = Forecast.new(flight, landmarks())
  for side in Side.all { expect forecast.promised(side, flight.start).size >= 2 }
}

test "the chosen trip has a sunrise, at any time of day in winter or summer" {
  departure = at(each("2027-01-09T00:00:00Z", "2027-07-09T01:30:00Z")) + 3h * each(0..8)
  flight = Flight.planned(choose(departure, airliner).route(), departure, airliner)
  expect Forecast.new(flight, []).next(:sunrise, departure) is not none
}
