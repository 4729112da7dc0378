// How far along its route a logged aircraft has got, and how fast.
//
// Each depends on the other: the route says how far a move may have gone around a turn, and the
// move's length says where on the route it ended. So both are worked out a move at a time.
import ./flight { Cruise }
import ./locator { Locator }
import ./moves
import ./pace { Step }
import ./position_log { Fix, PositionLog }
import ./route { Route }
import ./route_ahead { RouteAhead }

pub data Progress {
  ahead: RouteAhead,  // from the latest fix
  steps: List<Step>,  // since the latest jump
}

// `latest` is the log's latest fix, and also its first if it has no moves yet.
pub fn of(route: Route, planned: Cruise, log: PositionLog, latest: Fix) -> Progress {
  claim route_ahead.leads_from(result.ahead.path, latest.position, route)

  logged = moves.of(log)
  var locator = Locator.new(route, planned, logged.first()?.from else latest)
  var steps = List<Step>()
  for move in logged {
    if move.kind is :jump {
      locator.jump(move)
      steps.clear()
    } else {
      step = pace.step(steps, move.from, move.to, locator.longest_way(move), planned)
      locator.fly(move, step)
      steps.push(step)
    }
  }

  Progress { ahead: RouteAhead.new(route, latest.position, locator.km_along()), steps }
}
