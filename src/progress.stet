// How far along its route a logged aircraft has got, and how fast.
//
// Each depends on the other: the route says how far a move may have gone around a turn, and the
// move's length says where on the route it ended. So both are worked out a move at a time.
import ./flight { Cruise }
import ./ground_speed { Step }
import ./history { History }
import ./locator { Locator }
import ./moves
import ./position_log { Fix, PositionLog }
import ./route { Route }
import ./route_ahead { RouteAhead }

pub data Progress {
  ahead: RouteAhead,  // from the latest fix
  steps: List<Step>,  // since the latest jump
}

pub spec fn are_since_jumps(steps: [Step], history: History) -> Bool {
  every step in steps {
    history.is_since_jumps(step.from) and history.is_since_jumps(step.to)
  }
}

// Whether no jump has come between any of these steps and this fix.
spec fn lead_to(steps: [Step], fix: Fix, history: History) -> Bool {
  every step in steps {
    history.is_unbroken(step.from, fix) and history.is_unbroken(step.to, fix)
  }
}

// `latest` is the log's latest fix, and also its first if it has no moves yet.
pub fn of(route: Route, planned: Cruise, log: PositionLog, latest: Fix) -> Progress {
  claim route_ahead.leads_from(result.ahead.path, latest.position, route)

  // Nothing is measured across a jump. No step has a position from before one, or is worked out
  // from a step that has.
  claim are_since_jumps(result.steps, log.history)
  claim before ground_speed.step(earlier, from, to, _, _) {
    log.history.is_unbroken(from, to) and lead_to(earlier, to, log.history)
  }

  logged = moves.of(log)
  var locator = Locator.new(route, planned, logged.first()?.from else latest)
  var steps = List<Step>()
  for i, move in logged {
    invariant if i == 0 { steps.is_empty() } else { lead_to(steps, logged[i - 1].to, log.history) }

    if move.kind is :jump {
      locator.jump(move)
      steps.clear()
    } else {
      step = ground_speed.step(steps, move.from, move.to, locator.longest_way(move), planned)
      locator.fly(move, step)
      steps.push(step)
    }
  }

  Progress { ahead: RouteAhead.new(route, latest.position, locator.km_along()), steps }
}
