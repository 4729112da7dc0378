// A second clock, for looking at another part of the flight or running through it quickly.
import ./flight { Flight }

pub table Pace | times: Int | faster: Pace | slower: Pace {
  paused       | 0          | :real        | :paused
  real         | 1          | :brisk       | :paused
  brisk        | 20         | :quick       | :real
  quick        | 120        | :fast        | :brisk
  fast         | 600        | :fastest     | :quick
  fastest      | 2400       | :fastest     | :fast
}

// It showed `time` when the real clock said `since`.
pub data Preview { time: Moment, since: Moment, pace: Pace }

// A preview stops at each end of the flight.
pub fn Preview.time_at(self, flight: Flight, wall: Moment) -> Moment {
  claim flight.start <= result <= flight.arrival

  flight.nearest_time(flight.nearest_time(@time) + (wall - @since) * @pace.times)
}
