// Finds the pairs that are left on wires which carry no number, and would be spare once cleared.
import ./plant { Plant }
import ./tracing { Line, Route }
import ./views { View }
import ./wiring { Side, Terminal, Wiring }

// Whether the route is all of a dead run: a chain that no wire leads into or out of, or a ring that
// starts at its first pair.
pub spec fn is_dead_run(plant: Plant, wiring: Wiring, run: [Terminal]) -> Bool {
  run.size > 1
    and plant.roles.get(run[0]) == :pair
    and is_followed(wiring, run)
    and if is_ring(run) {
      every terminal in run { terminal >= run[0] or plant.roles.get(terminal) != :pair }
    } else {
      wiring.starts_at(run[0])
    }
}

// Whether the route follows the wires until they end, or first come back to its start.
pub spec fn is_followed(wiring: Wiring, route: [Terminal]) -> Bool {
  wiring.has_route(route)
    and (every at in 1..route.size - 1 { route[at] != route[0] })
    and (is_ring(route) or wiring.ends_at(route[route.size - 1]))
}

pub spec fn is_ring(route: [Terminal]) -> Bool {
  route.size > 1 and route[route.size - 1] == route[0]
}

pub spec fn may_offer(plant: Plant, view: View, run: [Terminal]) -> Bool {
  is_dead_run(plant, view.wiring, run) and every terminal in run { not view.is_disputed(terminal) }
}

// This lets a claim range over all routes.
pub spec data Candidate { route: List<Terminal> }

// The dead runs, sorted by their first pairs. One with a disputed terminal is left out whole,
// since it may really carry a number.
pub fn offered(plant: Plant, view: View) -> List<Route> {
  claim every run in result { may_offer(plant, view, run) }
  claim every other: Candidate {
    if may_offer(plant, view, other.route) {
      any run in result { run == other.route }
    }
  }

  claim are_sorted(result)

  var runs = List<Route>(), is_walked = List.filled(plant.roles.size, false)
  for start in 0..plant.roles.size {
    invariant every found in runs { may_offer(plant, view, found) and found[0] < start }
    invariant every other: Candidate {
      if may_offer(plant, view, other.route) and other.route[0] < start {
        any found in runs { found == other.route }
      }
    }

    // This is why a ring is found at its first pair, and at no other.
    invariant is_walked_up_to(plant, view.wiring, is_walked, start)

    run = run_from(plant, view, start, edit is_walked) else continue
    if not run.any(terminal => view.is_disputed(terminal)) { runs.push(run) }
  }

  runs
}

pub spec fn are_sorted(runs: [Route]) -> Bool {
  every later in 0..runs.size {
    every earlier in 0..later { runs[earlier][0] < runs[later][0] }
  }
}

// The dead run that starts at a terminal. This has to be asked of each terminal in turn.
fn run_from(plant: Plant, view: View, start: Terminal, edit is_walked: List<Bool>) -> Route? {
  proved require is_walked_up_to(plant, view.wiring, is_walked, start)
  claim is_walked_up_to(plant, view.wiring, is_walked, start + 1)
  claim if result is some(run) { is_dead_run(plant, view.wiring, run) and run[0] == start }
  claim every other: Candidate {
    if is_dead_run(plant, view.wiring, other.route) and other.route[0] == start {
      result is some(run) and run == other.route
    }
  } by {
    if result is some(run) { one_way_to_follow(view.wiring, run, other.route) }
  }

  if plant.roles[start] != :pair or view.wiring.next(start) is none { return none }
  if view.wiring.previous(start) is not none {
    return ring_from(view.wiring, start, edit is_walked)
  }

  tracing.trace(view, start).route
}

// Whether each pair before `count` that could be on a ring has been walked, but no later ring has.
spec fn is_walked_up_to(plant: Plant, wiring: Wiring, is_walked: [Bool], count: Int) -> Bool {
  (every pair: Terminal {
    if pair < count
        and plant.roles.get(pair) == :pair
        and not wiring.starts_at(pair)
        and not wiring.ends_at(pair) {
      is_walked.get(pair) == true
    }
  })
    and every ring: Candidate {
      if is_dead_run(plant, wiring, ring.route) and is_ring(ring.route) and ring.route[0] >= count {
        every terminal in ring.route { is_walked.get(terminal) != true }
      }
    }
}

// Follows the wires from `start`, and returns their route if it comes back there. This stops at any
// terminal that's been walked already, so a ring is only found once, and no wire is followed twice.
fn ring_from(wiring: Wiring, start: Terminal, edit is_walked: List<Bool>) -> Route? {
  claim is_walked.get(start) == true
  claim every other: Terminal {
    if (old is_walked).get(other) == true { is_walked.get(other) == true }
  }

  claim if result is some(ring) {
    is_followed(wiring, ring)
      and is_ring(ring)
      and ring[0] == start
      and every stop in ring { (old is_walked).get(stop) != true }
  }

  // It finds the ring if none of that was walked, and doesn't walk any other.
  claim every ring: Candidate {
    if wiring.has_route(ring.route)
        and is_ring(ring.route)
        and every stop in ring.route { (old is_walked).get(stop) != true } {
      (if ring.route[0] == start and is_followed(wiring, ring.route) { result is not none })
        and (ring.route.has(start) or every stop in ring.route { is_walked.get(stop) != true })
    }
  }

  var route: Route = [start], terminal = start
  while not is_walked[terminal] {
    invariant route[0] == start and route[route.size - 1] == terminal and wiring.has_route(route)
    invariant every later in 0..route.size {
      every earlier in 0..later { route[earlier] != route[later] }
    }

    invariant every other: Terminal {
      (is_walked.get(other) == true)
        == ((old is_walked).get(other) == true or route[..route.size - 1].has(other))
    }

    invariant every ring: Candidate {
      if wiring.has_route(ring.route) and is_ring(ring.route) {
        every stop in route { ring.route.has(stop) == ring.route.has(start) }
      }
    }

    is_walked[terminal] = true
    terminal = try wiring.next(terminal)
    route.push(terminal)
    if terminal == start { return route }
  }

  none
}

// No terminal is offered both as spare and once cleared, or in two rows.
pub proof fn nothing_is_offered_twice(
  plant: Plant,
  view: View,
  runs: [Route],
  row: Int,
  terminal: Terminal,
) {
  require runs == offered(plant, view), 0 <= row < runs.size, runs[row].has(terminal)

  claim not tracing.spares(plant, view).has(terminal)
  claim every other in 0..runs.size {
    if runs[other].has(terminal) { other == row }
  } by {
    no_way_into_a_dead_run(plant, view.wiring, runs[row], runs[other], runs[other].size)
    no_way_into_a_dead_run(plant, view.wiring, runs[other], runs[row], runs[row].size)
  }
}

// The harm that an offer could do. If the undisputed terminals match the `real` wires, a run that's
// offered really runs that way, and no route from a number really reaches any of it.
pub proof fn offered_runs_are_really_dead(
  plant: Plant,
  view: View,
  real: Wiring,
  run: Route,
  route: [Terminal],
) {
  require offered(plant, view).has(run)
  require every side: Side {
    view.is_disputed(side.terminal) or view.wiring.at(side) == real.at(side)
  }

  claim is_dead_run(plant, real, run)
  claim if real.has_route(route)
      and plant.roles.get(route[0]) == :exchange
      and real.starts_at(route[0]) {
    every terminal in route { not run.has(terminal) }
  } by {
    no_way_into_a_dead_run(plant, real, run, route, route.size)
  }
}

// Nothing on a number's line is offered, whatever state that line is in.
pub proof fn no_line_is_offered(plant: Plant, view: View, run: Route, line: Line) {
  require offered(plant, view).has(run), tracing.lines(plant, view).has(line)

  claim every terminal in line.route { not run.has(terminal) }

  no_way_into_a_dead_run(plant, view.wiring, run, line.route, line.route.size)
}

// No wire leads into a dead run from outside, so a route that meets one began on it.
proof fn no_way_into_a_dead_run(
  plant: Plant,
  wiring: Wiring,
  run: [Terminal],
  route: [Terminal],
  count: Int,
) {
  require is_dead_run(plant, wiring, run), wiring.has_route(route), 0 < count <= route.size

  claim every at in 0..count {
    if run.has(route[at]) { run.has(route[0]) }
  }

  if count > 1 { no_way_into_a_dead_run(plant, wiring, run, route, count - 1) }
}

proof fn one_way_to_follow(wiring: Wiring, a: [Terminal], b: [Terminal]) {
  require is_followed(wiring, a), is_followed(wiring, b), a[0] == b[0]

  claim a == b

  // A terminal has one way on, so the routes agree until the shorter one ends.
  same_so_far(wiring, a, b, min(a.size, b.size))
}

proof fn same_so_far(wiring: Wiring, a: [Terminal], b: [Terminal], count: Int) {
  require wiring.has_route(a), wiring.has_route(b), a[0] == b[0], 0 < count <= min(a.size, b.size)

  claim every at in 0..count { a[at] == b[at] }

  if count > 1 { same_so_far(wiring, a, b, count - 1) }
}
