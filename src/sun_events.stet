// The sunrises and sunsets of a flight.
import ./flight { Pose }
import ./globe
import ./sun
import ./track { Sample }
import ./window { Side }

pub table Crossing | title: Str {
  sunrise          | "Sunrise"
  sunset           | "Sunset"
}

// `side` is none if it happens ahead of the nose or behind the tail.
pub data SunEvent {
  crossing: Crossing,
  time: Moment,
  side: Side?,
  bearing: F64,
  is_in_evening_climb: Bool,  // A sunrise then is only the climb bringing back the sun.
}

// Whether the top of the sun is above the horizon, which is lower from the aircraft's height.
pub spec fn sees_sun(sample: Sample) -> Bool {
  sun.elevation(sun.position(sample.time), sample.pose.position)
    > -0.833 - globe.horizon_degrees(sample.pose.altitude)
}

fn is_daylight(sample: Sample) -> Bool {
  claim result == sees_sun(sample)

  sun.is_up(sun.position(sample.time), sample.pose.position, sample.pose.altitude)
}

// Whether the sun makes this crossing between sample `i` and the one before it.
pub spec fn crosses_at(samples: [Sample], i: Int, crossing: Crossing) -> Bool {
  1 <= i < samples.size and match crossing {
    :sunrise => not sees_sun(samples[i - 1]) and sees_sun(samples[i])
    :sunset => sees_sun(samples[i - 1]) and not sees_sun(samples[i])
  }
}

// Whether the event says where the sun is from an aircraft in this pose.
pub spec fn points_to_sun(event: SunEvent, pose: Pose) -> Bool {
  toward = sun.position(event.time)
  identical(event.bearing, window.bearing(pose, toward))
    and every side: Side { (event.side == side) == window.faces(pose, toward, side) }
}

// Whether the aircraft climbs to this sample, between noon and midnight by the sun below it.
spec fn climbs_in_evening(before: Sample, sample: Sample) -> Bool {
  sample.pose.altitude > before.pose.altitude
    and sun.is_past_noon(sun.position(sample.time), sample.pose.position)
}

// Whether the event happens, and says where to look at that moment, and whether we're climbing.
pub spec fn is_real(event: SunEvent, samples: [Sample]) -> Bool {
  any i in 1..samples.size {
    crosses_at(samples, i, event.crossing)
      and event.time == samples[i].time
      and points_to_sun(event, samples[i].pose)
      and event.is_in_evening_climb == climbs_in_evening(samples[i - 1], samples[i])
  }
}

pub spec fn misses_none(events: [SunEvent], samples: [Sample]) -> Bool {
  every i in 1..samples.size {
    every crossing: Crossing {
      if crosses_at(samples, i, crossing) {
        any event in events { event.crossing == crossing and event.time == samples[i].time }
      }
    }
  }
}

pub fn find(samples: [Sample]) -> List<SunEvent> {
  require samples.size >= 1
  claim every event in result { is_real(event, samples) }
  claim misses_none(result, samples)

  var events = List<SunEvent>(), was_daylight = is_daylight(samples[0])
  for i in 1..samples.size {
    invariant was_daylight == sees_sun(samples[i - 1])
    invariant every passed in 1..i {
      every crossing: Crossing {
        if crosses_at(samples, passed, crossing) {
          any event in events {
            event.crossing == crossing and event.time == samples[passed].time
          }
        }
      }
    }

    if is_daylight(samples[i]) == was_daylight { continue }
    was_daylight = not was_daylight
    found = event_at(samples[i - 1], samples[i], if was_daylight { :sunrise } else { :sunset })
    events.push(found)
  }

  events
}

fn event_at(before: Sample, sample: Sample, crossing: Crossing) -> SunEvent {
  toward = sun.position(sample.time)
  SunEvent {
    crossing,
    time: sample.time,
    side: window.side_facing(sample.pose, toward),
    bearing: window.bearing(sample.pose, toward),
    is_in_evening_climb: sample.pose.altitude > before.pose.altitude
      and sun.is_past_noon(toward, sample.pose.position),
  }
}

// Returns the first such crossing that's still to come.
pub fn next(events: [SunEvent], crossing: Crossing, now: Moment) -> SunEvent? {
  claim (result is none)
    == every event in events { event.crossing != crossing or event.time <= now }
  claim if result is some(first) {
    first.crossing == crossing
      and first.time > now
      and (any event in events { identical(event, first) })
      and every event in events {
        if event.crossing == crossing and event.time > now { first.time <= event.time }
      }
  }

  events
    .filter(event => event.crossing == crossing and event.time > now)
    .min_by(event => event.time)
}
