// All that's predicted for one flight, and the questions that the screen asks of it.
import ./flight { Flight }
import ./places { Place }
import ./sightings { Sighting }
import ./sun_events { Crossing, SunEvent }
import ./track { Sample }
import ./window { Side }

pub type Forecast {
  pub readonly flight: Flight,
  pub readonly sun_events: List<SunEvent>,
  pub readonly sightings: List<Sighting>,
  pub readonly landmarks: ProofOnly<List<Place>>,
  samples: ProofOnly<List<Sample>>,
}
  claim track.follows(@samples, @flight)
  claim every event in @sun_events { sun_events.is_real(event, @samples) }
  claim sun_events.misses_none(@sun_events, @samples)
  claim every sighting in @sightings { sightings.is_kept(sighting, @samples) }
  claim every landmark in @landmarks { sightings.never_misses(@sightings, @samples, landmark) }

pub fn Forecast.new(take flight: Flight, landmarks: [Place]) -> Forecast {
  claim identical(result.flight, flight) and identical(result.landmarks, landmarks)

  samples = track.of(flight)
  Forecast {
    flight,
    sun_events: sun_events.find(samples),
    sightings: sightings.find(samples, landmarks),
    landmarks: proof_only(landmarks),
    samples: proof_only(samples),
  }
}

// Returns the next sunrise or sunset, or none if there's no more before the landing.
pub fn Forecast.next(self, crossing: Crossing, now: Moment) -> SunEvent? {
  claim if result is some(event) {
    event.crossing == crossing and event.time > now and sun_events.is_real(event, @samples)
  }

  // Whenever the sun crosses the horizon later on, the passenger is told of it or of an earlier
  // one.
  claim every i in 1..@samples.size {
    if sun_events.crosses_at(@samples, i, crossing) and @samples[i].time > now {
      result is some(event) and event.time <= @samples[i].time
    }
  }

  sun_events.next(@sun_events, crossing, now)
}

// Returns the landmarks that are in view on one side, and then those that are still to come there.
pub fn Forecast.promised(self, side: Side, now: Moment) -> List<Sighting> {
  claim every sighting in result {
    sighting.side == side and now <= sighting.last and sightings.is_kept(sighting, @samples)
  }

  // Whatever this side will see from now on is among them.
  claim every landmark in @landmarks {
    every sample in @samples {
      if now <= sample.time and window.is_in_sight(sample.pose, landmark.point, side) {
        sightings.promises(result, landmark, side, sample.time)
      }
    }
  }

  sightings.ahead(@sightings, side, now)
}
