import ./samples { flight_over, london, new_york, seattle, tokyo }

test "a flight has a sample for every second" {
  flight = flight_over([new_york, london], "2027-01-09T12:00:00Z")
  expect of(flight).size == (flight.arrival - flight.start).seconds() + 1
}

test "a flight of two days has no more samples than one of 28 hours" {
  flight = flight_over([new_york, tokyo, london, seattle, tokyo, london], "2027-01-09T12:00:00Z")
  expect flight.arrival - flight.start > 48h and of(flight).size <= 28 * 3600
}

test "a flight of two days has a sample at least every two seconds" {
  samples =
    of(flight_over([new_york, tokyo, london, seattle, tokyo, london], "2027-01-09T12:00:00Z"))
  expect List.filled_by(samples.size - 1, i => samples[i + 1].time - samples[i].time).max()
      is some(longest)
    and longest <= 2s
}
