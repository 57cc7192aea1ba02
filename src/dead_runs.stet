// Finds the pairs that are left on wires which carry no number, and would be spare once cleared.
import ./plant { Plant }
import ./tracing { Route }
import ./views { View }
import ./wiring { Side, Terminal, Wiring }

// The dead runs, in order of their first pairs. One with a disputed terminal is left out whole,
// since it may really carry a number.
pub fn offered(plant: Plant, view: View) -> List<Route> {
  var runs = List<Route>(), is_walked = List.filled(plant.roles.size, false)
  for start, role in plant.roles {
    if role != :pair or view.wiring.is_bare(start) { continue }
    run = if view.wiring.at(Side { terminal: start, facing: :exchange }) is none {
      tracing.trace(view, start).route
    } else {
      ring_from(view.wiring, start, edit is_walked) else continue
    }

    if not run.any(terminal => view.is_disputed(terminal)) { runs.push(run) }
  }

  runs
}

// Follows the wires from `start`, and returns their route if it comes back there. This stops at any
// terminal that's been walked already, so a ring is only found once, and no wire is followed twice.
fn ring_from(wiring: Wiring, start: Terminal, edit is_walked: List<Bool>) -> Route? {
  var route: Route = [start], terminal = start
  while not is_walked[terminal] {
    is_walked[terminal] = true
    terminal = try wiring.at(Side { terminal, facing: :house })?.to
    route.push(terminal)
    if terminal == start { return route }
  }

  none
}
