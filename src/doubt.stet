// What counts against an aircraft's being on a leg. A doubt is in kilometers to the side of it.
import ./legs { Pass }

// This is for a kilometer of the route that's skipped, or flown backward.
pub const per_km_skipped = 0.05

// Drifting or circling takes an aircraft this far from its leg, and explains this share of that.
const drift_km = 50.0
const share_explained = 0.8

fn km_explained_by_drift(km_aside: F64) -> F64 { share_explained * min(km_aside, drift_km) }

// This lasts only while the aircraft is that far to the side.
pub fn for_being_aside(km: F64) -> F64 { km - km_explained_by_drift(km) }

// An aircraft that appears beside a leg wasn't seen to drift there. This counts against that leg
// from then on.
pub fn for_appearing_aside(km: F64) -> F64 { km_explained_by_drift(km) }

// The aircraft flew `km` to get from one to the other.
pub fn for_move(from: Pass, to: Pass, km: F64) -> F64 {
  per_km_skipped * (to.km_along - from.km_along - km).abs()
}

// The aircraft was taken to be `km_along` the route.
pub fn for_pass(pass: Pass, km_along: F64) -> F64 {
  for_being_aside(pass.km_aside) + per_km_skipped * (pass.km_along - km_along).abs()
}
