// When each landmark can be seen, and from which side.
import ./globe
import ./places { Place }
import ./track { Sample }
import ./window { Side }

// A landmark is in view from `first` to `last`, and at both of those moments.
pub data Sighting { landmark: Place, side: Side, first: Moment, last: Moment }

// Whether the promise starts and ends during the flight, and is kept all the while.
pub spec fn is_kept(sighting: Sighting, samples: [Sample]) -> Bool {
  samples.size >= 1
    and samples[0].time <= sighting.first <= sighting.last <= samples[samples.size - 1].time
    and every sample in samples {
      if sighting.first <= sample.time <= sighting.last {
        window.is_in_sight(sample.pose, sighting.landmark.point, sighting.side)
      }
    }
}

// How far the aircraft can see at its highest, and the farthest it moves between two samples.
type Reach { horizon_km: F64, step_km: F64 }

// Returns the sightings in the order that they begin.
pub fn find(samples: [Sample], landmarks: [Place]) -> List<Sighting> {
  proved require track.is_in_order(samples)
  claim every sighting in result { is_kept(sighting, samples) }

  reach = reach_of(samples)
  var sightings = List<Sighting>()
  for landmark in landmarks { sightings.append(find_one(samples, landmark, reach)) }
  sightings.sort_by(sighting => sighting.first)
  sightings
}

fn reach_of(samples: [Sample]) -> Reach {
  var highest = 0.0, longest_step = 0.0
  for sample in samples { highest = max(highest, sample.pose.altitude) }
  for i in 1..samples.size {
    step = globe.distance_km(samples[i - 1].pose.position, samples[i].pose.position)
    longest_step = max(longest_step, step)
  }

  Reach { horizon_km: globe.horizon_km(highest), step_km: longest_step }
}

fn find_one(samples: [Sample], landmark: Place, reach: Reach) -> List<Sighting> {
  proved require track.is_in_order(samples)
  claim every sighting in result { is_kept(sighting, samples) }

  var sightings = List<Sighting>(), at = 0
  while at < samples.size {
    side = window.side_showing(samples[at].pose, landmark.point) else {
      at += steps_to_skip(samples[at], landmark, reach, samples.size - at)
      continue
    }

    last = last_showing(samples, at, landmark, side)
    sightings.push(Sighting { landmark, side, first: samples[at].time, last: samples[last].time })
    at = last + 1
  }

  sightings
}

// Returns the end of the run of samples, beginning at `first`, that show the landmark on `side`.
fn last_showing(samples: [Sample], first: Size, landmark: Place, side: Side) -> Size {
  require first < samples.size
  claim first <= result < samples.size
  claim every i in first + 1..=result { window.is_in_sight(samples[i].pose, landmark.point, side) }

  var last = first
  while last + 1 < samples.size
      and window.side_showing(samples[last + 1].pose, landmark.point) == side {
    last += 1
  }

  last
}

// Most landmarks are far away, and can't show before the aircraft could have flown straight to
// them.
fn steps_to_skip(sample: Sample, landmark: Place, reach: Reach, steps_left: Int) -> Int {
  require steps_left >= 1
  claim 1 <= result <= steps_left

  km_beyond = globe.distance_km(sample.pose.position, landmark.point) - reach.horizon_km
  (km_beyond / reach.step_km).to_int_clamped(1, steps_left)
}

// Returns what's in view on one side, or is still to come there.
pub fn ahead(sightings: [Sighting], side: Side, now: Moment) -> List<Sighting> {
  claim every shown in result {
    shown.side == side and now <= shown.last and any found in sightings { identical(found, shown) }
  }

  claim result.size == sightings.count(found => found.side == side and now <= found.last)

  sightings.filter(sighting => sighting.side == side and now <= sighting.last)
}
