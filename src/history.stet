// The fixes that a log has believed. A log may have ten a second, so each use keeps only those that
// it needs.
import ./globe
import ./position_log { Fix }

// `recent` reaches back this far, and has a fix at most this often.
pub const recent_span = 10m
pub const recent_spacing = 10s

const trail_spacing_km = 10.0
const timed_spacing = 30s

pub type History {
  pub readonly recent: List<Fix> = [],    // for the course and the height
  pub readonly trail: List<Fix> = [],     // spaced by distance, for the line on the map
  timed: List<Fix> = [],                  // spaced by time, so that they show a hold or a wait
  pub readonly jumps: List<Moment> = [],  // the time of the fix that each one came to
}
  claim @jumps.is_sorted()
  claim every fix in @recent { @is_since_jumps(fix) }

// Whether no jump has come after this fix.
pub spec fn History.is_since_jumps(self, fix: Fix) -> Bool {
  every jump in @jumps { jump <= fix.time }
}

// Whether no jump came after one fix and by the time of the other.
pub spec fn History.is_unbroken(self, from: Fix, to: Fix) -> Bool {
  every jump in @jumps { not (from.time < jump <= to.time) }
}

pub fn History.new() -> History { History {} }

pub fn History.add(edit self, fix: Fix) {
  proved require @is_since_jumps(fix)

  remember(edit @recent, fix)
  is_near = @trail.last() is some(last)
    and globe.distance_km(last.position, fix.position) < trail_spacing_km
  if not is_near { @trail.push(fix) }
  is_soon = @timed.last() is some(last) and fix.time - last.time < timed_spacing
  if not is_soon { @timed.push(fix) }
}

fn remember(edit recent: List<Fix>, fix: Fix) {
  if recent.last() is some(last) and fix.time - last.time < recent_spacing { return }
  recent.push(fix)
  while recent.size > 1 and fix.time - recent[1].time >= recent_span { _ = recent.remove(0) }
}

pub fn History.forget_from(edit self, time: Moment) {
  @recent.retain(fix => fix.time < time)
  @trail.retain(fix => fix.time < time)
  @timed.retain(fix => fix.time < time)
  @jumps.retain(jump => jump < time)
}

// Marks a jump to the fix that's about to be added.
pub fn History.jump(edit self, from: Fix, to: Fix) {
  proved require @is_since_jumps(to)

  // The fix that it leaves may have been the stray, since nothing checks the first line of a log.
  if @trail.last() == from { _ = @trail.pop() }
  if @timed.last() == from { _ = @timed.pop() }
  @recent.clear()
  @jumps.push(to.time)
}

// Returns the fixes to follow along the route, in order: those that are spaced by time, then all of
// the recent ones, and then the latest.
pub fn History.fixes_up_to(self, latest: Fix) -> List<Fix> {
  @timed.filter(fix => fix.time < @recent[0].time)
    + @recent.filter(fix => fix.time < latest.time)
    + [latest]
}

pub fn History.jumps_between(self, from: Fix, to: Fix) -> Bool {
  claim result == not @is_unbroken(from, to)

  @jumps.get(@jumps.partition_point(time => time <= from.time)) is some(time) and time <= to.time
}
