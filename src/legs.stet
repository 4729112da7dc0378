// Where along a route a position may be. A route can pass the same place more than once.
import ./globe { Arc, Point }
import ./route { Route }

// A place where the route passes a position: how far that is from the origin along the route, and
// how far the position is to the side of it.
pub data Pass { km_along: F64, km_aside: F64 }

type Leg { arc: Arc, starts_at_km: F64, last_heading: Point }

pub type Legs { legs: List<Leg> }

pub fn Legs.new(route: Route) -> Legs {
  waypoints = route.points()
  var legs = List<Leg>(), starts_at_km = 0.0
  for i in 1..waypoints.size {
    arc = Arc.between(waypoints[i - 1], waypoints[i])
    legs.push(Leg { arc, starts_at_km, last_heading: arc.after(arc.length_km).1 })
    starts_at_km += arc.length_km
  }

  Legs { legs }
}

// Returns, in order, each place where the route stops getting nearer to `position`. It looks at the
// legs that reach between two distances from the origin, and always finds one.
pub fn Legs.passes(
  self,
  position: Point,
  from_km: F64 = 0.0,
  to_km: F64 = F64.infinity(),
) -> List<Pass> {
  first = @legs[1..].partition_point(leg => leg.starts_at_km <= from_km)
  searched = @legs[first..@legs.partition_point(leg => leg.starts_at_km <= to_km)]
  var passes = List<Pass>(), was_nearing = true
  for leg in searched {
    starts_nearing = position.dot(leg.arc.heading) > 0.0
    ends_nearing = position.dot(leg.last_heading) > 0.0
    if was_nearing and not starts_nearing { passes.push(leg.pass(position, 0.0)) }
    if starts_nearing and not ends_nearing {
      passes.push(leg.pass(position, leg.arc.nearest_km(position)))
    }

    was_nearing = ends_nearing
  }

  last = searched[searched.size - 1]
  if was_nearing { passes.push(last.pass(position, last.arc.length_km)) }
  passes
}

fn Leg.pass(self, position: Point, km: F64) -> Pass {
  Pass { km_along: @starts_at_km + km, km_aside: globe.distance_km(position, @arc.after(km).0) }
}

// Returns how near the nearest of them is.
pub fn nearest_km(passes: [Pass]) -> F64 {
  passes.map(pass => pass.km_aside).min() else panic("there's always a pass")
}
