// A flight as a list of moments, which the forecasts search.
import ./flight { Flight, Pose }
import ./globe

// Rounding may leave a position a little outside the globe.
pub data Sample { time: Moment, pose: Pose }
  where globe.fits_cube(pose.position, 2.0), pose.altitude.is_finite()

// This is enough for a sample every second of any airline's flight. One that's longer than 27 hours
// is sampled less often, so that no route can use up the memory.
const max_steps = 100_000

pub spec fn is_in_order(samples: [Sample]) -> Bool {
  every later in 0..samples.size {
    every earlier in 0..later { samples[earlier].time < samples[later].time }
  }
}

// Whether the samples are of this flight, from its start to its landing. No gap is longer than a
// second, or than a 100,000th of the flight if that's more.
pub spec fn follows(samples: [Sample], flight: Flight) -> Bool {
  samples.size >= 1
    and samples[0].time == flight.start
    and samples[samples.size - 1].time == flight.arrival
    and is_in_order(samples)
    and (every sample in samples { identical(sample.pose, flight.pose_at(sample.time)) })
    and every i in 1..samples.size {
      samples[i].time - samples[i - 1].time <= max(1s, (flight.arrival - flight.start) / 100_000)
    }
}

pub fn of(flight: Flight) -> List<Sample> {
  claim follows(result, flight)

  step = max((flight.arrival - flight.start) / max_steps, 1s)
  var time = flight.start
  var samples: List<Sample> = [Sample { time, pose: flight.pose_at(time) }]
  while time < flight.arrival {
    time = min(time + step, flight.arrival)
    samples.push(Sample { time, pose: flight.pose_at(time) })
  }

  samples
}
