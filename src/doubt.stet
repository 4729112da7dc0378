// What counts against an aircraft's being on a leg. A doubt is in kilometers to the side of it.
import ./legs { Pass }

// This is for a kilometer of the route that's skipped, or flown backward.
pub const per_km_skipped = 0.05

// Drifting or circling takes an aircraft this far from its leg, so that counts for little.
const drift_km = 50.0
const share_for_drift = 0.2

pub fn for_being_aside(km: F64) -> F64 { km - (1.0 - share_for_drift) * min(km, drift_km) }

// The aircraft flew `km` to get from one to the other.
pub fn for_move(from: Pass, to: Pass, km: F64) -> F64 {
  per_km_skipped * (to.km_along - from.km_along - km).abs()
}
