// Whether a logged aircraft is on the ground at one end of its route.
import ./globe { Point, distance_km, km_through }
import ./position_log { Fix }
import ./route { Route }
import ./route_ahead { RouteAhead }

// An aircraft that's on the ground this near its origin or its destination is at that airfield.
pub const radius_km = 8.0

pub fn is_at_origin(route: Route, position: Point) -> Bool {
  distance_km(position, route.origin().point) < radius_km
}

// Whether an aircraft that isn't flying has landed.
pub fn has_landed(route: Route, ahead: RouteAhead, trail: [Fix]) -> Bool {
  // A round trip is at its destination before it leaves, too.
  distance_km(ahead.path[0], route.destination().point) < radius_km
    and (ahead.is_on_last_leg() or has_been_away(route, trail))
}

// Leaving the airfield and coming back takes at least twice its radius.
fn has_been_away(route: Route, trail: [Fix]) -> Bool {
  km_through([route.origin().point] + trail.map(fix => fix.position)) > 2.0 * radius_km
}
