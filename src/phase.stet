// What counts as flying, as being high, and as level flight.
import ./flight { Cruise }
import ./position_log { Fix }

// Below this many km/h, an aircraft is taken to be on the ground. A slow one cruises at less than
// an airliner takes off at.
pub fn flying_speed(planned: Cruise) -> F64 { min(150.0, planned.speed / 2.0) }

pub fn is_high(fix: Fix, planned: Cruise) -> Bool { fix.altitude >= planned.altitude / 2.0 }

// Level flight may include a step of 2,000 feet.
pub const level_meters = 700.0
