// When each landmark can be seen, and from which side.
part proofs/sightings

import ./flight { Pose }
import ./globe { Point }
import ./places { Place }
import ./track { Sample }
import ./window { Side }

// A landmark is in view from `first` to `last`, and at both of those moments.
pub data Sighting { landmark: Place, side: Side, first: Moment, last: Moment }

// Whether the promise starts and ends during the flight, and is kept all the while.
pub spec fn is_kept(sighting: Sighting, samples: [Sample]) -> Bool {
  samples.size >= 1
    and samples[0].time <= sighting.first <= sighting.last <= samples[samples.size - 1].time
    and every sample in samples {
      if sighting.first <= sample.time <= sighting.last {
        window.is_in_sight(sample.pose, sighting.landmark.point, sighting.side)
      }
    }
}

// Whether one of the sightings promises this landmark on this side at this time.
pub spec fn promises(sightings: [Sighting], landmark: Place, side: Side, time: Moment) -> Bool {
  any sighting in sightings {
    identical(sighting.landmark, landmark)
      and sighting.side == side
      and sighting.first <= time <= sighting.last
  }
}

// Whether the landmark is promised to each side whenever that side can see it.
pub spec fn never_misses(sightings: [Sighting], samples: [Sample], landmark: Place) -> Bool {
  every sample in samples {
    every side: Side {
      if window.is_in_sight(sample.pose, landmark.point, side) {
        promises(sightings, landmark, side, sample.time)
      }
    }
  }
}

// This is far more than any rounding.
const margin = 1e-9

// How far the aircraft can see at its highest, and the farthest it moves between two samples. Both
// are measured by `gap`.
type Reach { horizon: F64, step: F64 }

// The most that two points differ along one axis, in Earth radii. It's never more than their
// distance, and it has no sine that a proof would have to follow.
fn gap(a: Point, b: Point) -> F64 {
  max(max((a.x - b.x).abs(), (a.y - b.y).abs()), (a.z - b.z).abs())
}

// The straight line to the horizon, by the law of cosines.
fn horizon_gap(pose: Pose) -> F64 {
  (
    1.0 + pose.position.dot(pose.position) - 2.0 * globe.horizon_cosine(pose.altitude) + margin
  ).sqrt()
}

fn step_gap(from: Sample, to: Sample) -> F64 { gap(from.pose.position, to.pose.position) + margin }

spec fn Reach.covers(self, samples: [Sample]) -> Bool {
  0.0 <= @horizon <= 4.0
    and margin <= @step <= 5.0
    and (every sample in samples { not (horizon_gap(sample.pose) > @horizon) })
    and every i in 1..samples.size { step_gap(samples[i - 1], samples[i]) <= @step }
}

// Returns the sightings in the order that they begin.
pub fn find(samples: [Sample], landmarks: [Place]) -> List<Sighting> {
  proved require track.is_in_order(samples)
  claim every sighting in result { is_kept(sighting, samples) }
  claim every landmark in landmarks { never_misses(result, samples, landmark) }

  reach = reach_of(samples)
  var sightings = List<Sighting>()
  for done, landmark in landmarks {
    invariant every earlier in landmarks[..done] { never_misses(sightings, samples, earlier) }

    sightings.append(find_one(samples, landmark, reach))
  }

  sightings.sort_by(sighting => sighting.first)
  sightings
}

fn reach_of(samples: [Sample]) -> Reach {
  claim result.covers(samples)

  var horizon = 0.0, step = margin
  for done, sample in samples {
    invariant 0.0 <= horizon <= 4.0
    invariant every earlier in samples[..done] { not (horizon_gap(earlier.pose) > horizon) }

    farthest = horizon_gap(sample.pose)
    proof horizon_is_bounded(sample)
    if farthest > horizon { horizon = farthest }
  }

  for i in 1..samples.size {
    invariant margin <= step <= 5.0
    invariant every j in 1..min(i, samples.size) { step_gap(samples[j - 1], samples[j]) <= step }

    proof step_is_bounded(samples[i - 1], samples[i])
    step = max(step, step_gap(samples[i - 1], samples[i]))
  }

  Reach { horizon, step }
}

fn find_one(samples: [Sample], landmark: Place, reach: Reach) -> List<Sighting> {
  proved require track.is_in_order(samples) and reach.covers(samples)
  claim every sighting in result { is_kept(sighting, samples) }
  claim never_misses(result, samples, landmark)

  var sightings = List<Sighting>(), at = 0
  while at < samples.size {
    invariant 0 <= at <= samples.size and never_misses(sightings, samples[..at], landmark)

    side = window.side_showing(samples[at].pose, landmark.point) else {
      at += steps_to_skip(samples, at, landmark, reach)
      continue
    }

    last = last_showing(samples, at, landmark, side)
    sightings.push(Sighting { landmark, side, first: samples[at].time, last: samples[last].time })
    at = last + 1
  }

  sightings
}

// Returns the end of the run of samples, beginning at `first`, that show the landmark on `side`.
fn last_showing(samples: [Sample], first: Size, landmark: Place, side: Side) -> Size {
  require first < samples.size
  claim first <= result < samples.size
  claim every i in first + 1..=result { window.is_in_sight(samples[i].pose, landmark.point, side) }

  var last = first
  while last + 1 < samples.size
      and window.side_showing(samples[last + 1].pose, landmark.point) == side {
    last += 1
  }

  last
}

// Most landmarks are far away, and can't show before the aircraft could have flown straight to
// them.
fn steps_to_skip(samples: [Sample], at: Size, landmark: Place, reach: Reach) -> Int {
  require at < samples.size
  proved require reach.covers(samples)
  claim 1 <= result <= samples.size - at
  claim every i in at + 1..at + result {
    every side: Side {
      not window.is_in_sight(samples[i].pose, landmark.point, side)
    }
  }

  // Most steps are taken near the landmark, where this saves waiting for the division.
  beyond = gap(samples[at].pose.position, landmark.point) - reach.horizon
  if beyond <= reach.step { return 1 }

  steps = (beyond / reach.step).to_int_clamped(1, samples.size - at)
  prove F64(steps) * reach.step <= beyond + 1e-12
  prove every i in at + 1..at + steps {
    every side: Side {
      not window.is_in_sight(samples[i].pose, landmark.point, side)
    }
  } by {
    stays_hidden(samples, at, i - at, steps, landmark, reach)
  }

  steps
}

// Returns what's in view on one side, or is still to come there.
pub fn ahead(sightings: [Sighting], side: Side, now: Moment) -> List<Sighting> {
  claim every shown in result {
    shown.side == side and now <= shown.last and any found in sightings { identical(found, shown) }
  }

  claim every found in sightings {
    if found.side == side and now <= found.last {
      any shown in result { identical(shown, found) }
    }
  }

  claim result.size == sightings.count(found => found.side == side and now <= found.last)

  sightings.filter(sighting => sighting.side == side and now <= sighting.last)
}
