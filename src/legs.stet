// Where along a route a position may be. A route can pass the same place more than once.
import ./globe { Arc, Point }
import ./route { Route }

// A place where the route passes a position: how far that is from the origin along the route, and
// how far the position is to the side of it.
pub data Pass { km_along: F64, km_aside: F64 }

// An aircraft can be this much nearer to another part of the route than to its own, as when it
// holds or cuts a corner. It's the radius of a wide hold.
pub const leeway_km = 25.0

// Short legs that don't turn back are joined into one of up to this length, so that a route with a
// great many is quick to search.
const joined_leg_km = 5.0

// `km_of_route` is longer than the arc if the leg stands for several that bend.
type Leg { arc: Arc, last_heading: Point, starts_at_km: F64, km_of_route: F64 }

pub type Legs { legs: List<Leg> }

pub fn Legs.new(route: Route) -> Legs {
  waypoints = route.points()
  var legs = List<Leg>(), start = waypoints[0], starts_at_km = 0.0, km_of_route = 0.0
  for i in 1..waypoints.size {
    km_of_route += globe.distance_km(waypoints[i - 1], waypoints[i])
    goes_on = waypoints.get(i + 1) is some(next)
      and globe.distance_km(start, waypoints[i]) < globe.distance_km(start, next) < joined_leg_km
    if goes_on { continue }
    arc = Arc.between(start, waypoints[i])
    legs.push(Leg { arc, last_heading: arc.after(arc.length_km).1, starts_at_km, km_of_route })
    (start, starts_at_km, km_of_route) = (waypoints[i], starts_at_km + km_of_route, 0.0)
  }

  Legs { legs }
}

pub fn Legs.count(self) -> Size { @legs.size }

// Returns, in order, each place where the route stops getting nearer to `position`.
pub fn Legs.passes(self, position: Point) -> List<Pass> { passes_on(@legs, position) }

// Looks only within `km` of a place along the route, and at `most_legs` on each side of it.
pub fn Legs.passes_around(
  self,
  position: Point,
  km_along: F64,
  km: F64,
  most_legs: Size,
) -> List<Pass> {
  middle = @index_at(km_along)
  first = max(@index_at(km_along - km), middle - most_legs)
  last = min(@index_at(km_along + km), middle + most_legs)
  passes_on(@legs[first..=last], position)
}

fn Legs.index_at(self, km_along: F64) -> Size {
  @legs[1..].partition_point(leg => leg.starts_at_km <= km_along)
}

// There's always one, since an end of these legs counts.
fn passes_on(legs: [Leg], position: Point) -> List<Pass> {
  var passes = List<Pass>(), was_nearing = true
  for leg in legs {
    starts_nearing = position.dot(leg.arc.heading) > 0.0
    ends_nearing = position.dot(leg.last_heading) > 0.0
    if was_nearing and not starts_nearing { passes.push(leg.pass(position, 0.0)) }
    if starts_nearing and not ends_nearing {
      passes.push(leg.pass(position, leg.arc.nearest_km(position)))
    }

    was_nearing = ends_nearing
  }

  last = legs[legs.size - 1]
  if was_nearing { passes.push(last.pass(position, last.arc.length_km)) }
  passes
}

fn Leg.pass(self, position: Point, km: F64) -> Pass {
  share = if km > 0.0 { km / @arc.length_km } else { 0.0 }
  Pass {
    km_along: @starts_at_km + share * @km_of_route,
    km_aside: globe.distance_km(position, @arc.after(km).0),
  }
}

// Returns where each leg between these waypoints comes nearest to `position`, with none joined.
pub fn nearest_on_each(waypoints: [Point], position: Point) -> List<Pass> {
  claim result.size == max(waypoints.size - 1, 0)

  var passes = List<Pass>(), starts_at_km = 0.0
  for i in 1..waypoints.size {
    arc = Arc.between(waypoints[i - 1], waypoints[i])
    km = arc.nearest_km(position)
    passes.push(Pass {
      km_along: starts_at_km + km,
      km_aside: globe.distance_km(position, arc.after(km).0),
    })

    starts_at_km += arc.length_km
  }

  passes
}

// Returns how near the nearest of them is.
pub fn nearest_km(passes: [Pass]) -> F64 {
  passes.map(pass => pass.km_aside).min() else panic("there's always a pass")
}
