// Why the search may skip samples: the gap to a landmark closes by at most a step at each one, and
// nothing can be seen while it's wider than the horizon.
part of sightings

proof fn stays_hidden(
  samples: [Sample],
  at: Int,
  ahead: Int,
  steps: Int,
  landmark: Place,
  reach: Reach,
) {
  require reach.covers(samples), 0 <= at, 0 <= ahead < steps <= 1 << 48, at + ahead < samples.size
  require F64(steps) * reach.step
    <= gap(samples[at].pose.position, landmark.point) - reach.horizon + 1e-12
  claim every side: Side {
    not window.is_in_sight(samples[at + ahead].pose, landmark.point, side)
  }

  gap_is_bounded(samples[at].pose.position, landmark.point)
  gap_is_bounded(samples[at + ahead].pose.position, landmark.point)
  fewer_steps(ahead, steps, reach.step)
  closes_slowly(samples, at, ahead, landmark, reach)
  prove gap(samples[at + ahead].pose.position, landmark.point) > reach.horizon
  is_near_if_seen(samples[at + ahead], landmark)
}

proof fn closes_slowly(samples: [Sample], at: Int, steps: Int, landmark: Place, reach: Reach) {
  require reach.covers(samples), 0 <= at, 0 <= steps <= 1 << 48, at + steps < samples.size
  require F64(steps) * reach.step <= 10.0
  claim gap(samples[at + steps].pose.position, landmark.point)
    >= gap(samples[at].pose.position, landmark.point) - F64(steps) * reach.step
  decreases steps

  gap_is_bounded(samples[at].pose.position, landmark.point)
  if steps > 0 {
    (from, to) = (samples[at + steps - 1], samples[at + steps])
    gap_is_bounded(from.pose.position, landmark.point)
    gap_is_bounded(to.pose.position, landmark.point)
    fewer_steps(steps - 1, steps, reach.step)
    closes_slowly(samples, at, steps - 1, landmark, reach)
    closes_by_a_step(from, to, landmark, reach.step)
    adds_up(
      gap(samples[at].pose.position, landmark.point),
      gap(from.pose.position, landmark.point),
      gap(to.pose.position, landmark.point),
      F64(steps - 1) * reach.step,
      reach.step,
      F64(steps) * reach.step,
    )
  }
}

proof fn adds_up(first: F64, middle: F64, last: F64, most: F64, step: F64, total: F64) {
  require 0.0 <= first <= 4.0, 0.0 <= middle <= 4.0, 0.0 <= last <= 4.0
  require 0.0 <= most <= 10.0, 0.0 <= step <= 5.0, total <= 10.0
  require middle >= first - most, last >= middle - step + 1e-10, most + step <= total + 1e-12
  claim last >= first - total
}

proof fn fewer_steps(fewer: Int, steps: Int, step: F64) {
  require 0 <= fewer < steps <= 1 << 48, margin <= step <= 5.0, F64(steps) * step <= 10.0
  claim 0.0 <= F64(fewer) * step <= 10.0 and F64(fewer) * step + step <= F64(steps) * step + 1e-12
}

proof fn closes_by_a_step(from: Sample, to: Sample, landmark: Place, step: F64) {
  require step_gap(from, to) <= step <= 5.0
  claim gap(to.pose.position, landmark.point)
    >= gap(from.pose.position, landmark.point) - step + 1e-10

  (a, b, ground) = (from.pose.position, to.pose.position, landmark.point)
  gap_is_bounded(a, b)
  gap_is_bounded(b, ground)
  closes_on_an_axis(a.x, b.x, ground.x, gap(a, b), gap(b, ground), step)
  closes_on_an_axis(a.y, b.y, ground.y, gap(a, b), gap(b, ground), step)
  closes_on_an_axis(a.z, b.z, ground.z, gap(a, b), gap(b, ground), step)
}

proof fn closes_on_an_axis(from: F64, to: F64, ground: F64, moved: F64, left: F64, step: F64) {
  require from.abs() <= 2.0, to.abs() <= 2.0, ground.abs() <= 2.0
  require (from - to).abs() <= moved <= 4.0,
    (to - ground).abs() <= left <= 4.0,
    moved + margin <= step <= 5.0
  claim left >= (from - ground).abs() - step + 1e-10
}

proof fn is_near_if_seen(sample: Sample, landmark: Place) {
  claim if landmark.point.dot(sample.pose.position) >= globe.horizon_cosine(sample.pose.altitude) {
    gap(sample.pose.position, landmark.point) <= horizon_gap(sample.pose)
  }

  (aircraft, ground) = (sample.pose.position, landmark.point)
  cosine = globe.horizon_cosine(sample.pose.altitude)
  if ground.dot(aircraft) >= cosine {
    (x, y, z) = (aircraft.x - ground.x, aircraft.y - ground.y, aircraft.z - ground.z)
    squared = 1.0 + aircraft.dot(aircraft) - 2.0 * cosine + margin
    law_of_cosines(aircraft, ground, cosine)
    sides_are_shorter(x, y, z, squared)
  }
}

proof fn law_of_cosines(a: Point, b: Point, cosine: F64) {
  require globe.fits_cube(a, 2.0), globe.fits_cube(b, 2.0), b.dot(b) <= 1.0 + 1e-12
  require 0.0 <= cosine <= 1.0, b.dot(a) >= cosine
  claim (a - b).dot(a - b) <= 1.0 + a.dot(a) - 2.0 * cosine + margin - 1e-10
  claim 1.0 + a.dot(a) - 2.0 * cosine + margin <= 14.0
  claim globe.fits_cube(a - b, 4.0)
}

proof fn sides_are_shorter(x: F64, y: F64, z: F64, squared: F64) {
  require x.abs() <= 4.0, y.abs() <= 4.0, z.abs() <= 4.0
  require squared <= 14.0, x * x + y * y + z * z <= squared - 1e-10
  claim x.abs() <= squared.sqrt() and y.abs() <= squared.sqrt() and z.abs() <= squared.sqrt()
}

proof fn gap_is_bounded(a: Point, b: Point) {
  require globe.fits_cube(a, 2.0), globe.fits_cube(b, 2.0)
  claim 0.0 <= gap(a, b) <= 4.0
}

proof fn step_is_bounded(from: Sample, to: Sample) {
  claim margin <= step_gap(from, to) <= 5.0

  gap_is_bounded(from.pose.position, to.pose.position)
}

proof fn horizon_is_bounded(sample: Sample) {
  claim 0.0 <= globe.horizon_cosine(sample.pose.altitude) <= 1.0
  claim not (horizon_gap(sample.pose) > 4.0)
}
