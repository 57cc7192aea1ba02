// Compares where each line runs, or would after a job, with where its number's orders say that it
// should.
part walks

import ./plant { Plant }
import ./tracing { Line }
import ./views { View }
import ./wiring { Side, Step, Terminal, Wiring }

// `house` is the one that the number should reach.
pub type Trouble =
  | contested
  | unsure(house: Terminal)
  | cut_off(house: Terminal, stop: Terminal)
  | crossed(house: Terminal, reached: Terminal)
  | unordered(reached: Terminal)

pub fn trouble_on(plant: Plant, view: View, line: Line) -> Trouble? {
  spec start = line.route[0]
  spec last = line.route[line.route.size - 1]
  spec ordered = view.orders.house_of(start)
  spec is_at_a_house = plant.roles.get(last) == :house
  claim (result == :contested) == view.orders.is_contested(start)
  claim every house: Terminal {
    (result == :unsure(house)) == (ordered == house and line.is_uncertain)
  }

  claim every house: Terminal {
    every end: Terminal {
      (result == :cut_off(house, end))
        == (ordered == house and not line.is_uncertain and end == last and not is_at_a_house)
    }
  }

  claim every house: Terminal {
    every end: Terminal {
      (result == :crossed(house, end))
        == (ordered == house
          and not line.is_uncertain
          and end == last
          and is_at_a_house
          and end != house)
    }
  }

  claim every end: Terminal {
    (result == :unordered(end))
      == (ordered is none
        and not view.orders.is_contested(start)
        and not line.is_uncertain
        and end == last
        and is_at_a_house)
  }

  number = line.route[0]
  if view.orders.is_contested(number) { return :contested }

  end = line.end()
  reaches_a_house = plant.roles[end] == :house
  match view.orders.house_of(number) {
    some(house) if line.is_uncertain => :unsure(house)
    some(house) if not reaches_a_house => :cut_off(house, end)
    some(house) if end != house => :crossed(house, end)
    none if reaches_a_house and not line.is_uncertain => :unordered(end)
    else => none
  }
}

pub data Cut { number: Terminal, house: Terminal }

// Whether a job would take a number's line away from a house that one of its standing orders names.
// A line runs from a terminal that no wire leads to, as far as one that none leads on from.
pub spec fn cuts_off(view: View, steps: [Step], cut: Cut) -> Bool {
  view.orders.names(cut.number, cut.house)
    and view.wiring.starts_at(cut.number)
    and view.wiring.ends_at(cut.house)
    and reaches(view.wiring, [], cut.number, cut.house)
    and not reaches(view.wiring, steps, cut.number, cut.house)
}

// Whether wires would lead from one terminal to another, once the steps were taken.
pub spec fn reaches(wiring: Wiring, steps: [Step], from: Terminal, to: Terminal) -> Bool {
  any hops: Hops { stop_after(wiring, steps, from, hops.count) == to }
}

pub spec data Hops { count: Int }

pub spec fn stop_after(wiring: Wiring, steps: [Step], from: Terminal, hops: Int) -> Terminal? {
  if hops <= 0 { return from }
  terminal = try stop_after(wiring, steps, from, hops - 1)
  wiring.after(steps, Side { terminal, facing: :house })?.to
}

// Returns the first number that reaches a house in one of its standing orders, but wouldn't after a
// job. This only traces the lines that the job takes a wire from.
pub fn first_cut(view: View, steps: [Step]) -> Cut? {
  claim if result is none and view.has_room_for(steps) {
    every cut: Cut { not cuts_off(view, steps, cut) }
  }

  if view.orders.is_empty() { return none }

  before = Rewiring.new(view.wiring, [])
  after = Rewiring.new(view.wiring, steps)
  numbers = starts_of_parted_lines(view.wiring, steps).sorted()
  for at, number in numbers {
    invariant every cut: Cut {
      if numbers[..at].has(cut.number) { not cuts_off(view, steps, cut) }
    }

    standing = view.orders.standing(number)
    if standing.all(order => order.house is none) { continue }
    house = before.end_of(number)
    if standing.any(order => order.house == house) and after.end_of(number) != house {
      return Cut { number, house }
    }
  }

  none
}

// Follows each wire that's disconnected back toward the exchange. No terminal is passed twice, so a
// ring ends the walk, and a long line is only walked once.
fn starts_of_parted_lines(wiring: Wiring, steps: [Step]) -> List<Terminal> {
  // Every other line keeps all of its stops.
  claim every start: Terminal {
    every hops: Hops {
      if (every at, step in steps { wiring.allows(steps[..at], step) })
          and wiring.starts_at(start)
          and not result.has(start)
          and stop_after(wiring, [], start, hops.count) is some(stop) {
        stop_after(wiring, steps, start, hops.count) == stop
      }
    }
  }

  var starts = List<Terminal>(), passed = Set<Terminal>()
  for at, step in steps {
    invariant every done in steps[..at] {
      done.action == :connect or passed.has(done.connection.from)
    }

    invariant every other in passed { is_walked_back(wiring, other, passed, starts) }

    if step.action == :connect { continue }
    var terminal = step.connection.from
    while passed.add(terminal) {
      invariant every done in steps[..at] {
        done.action == :connect or passed.has(done.connection.from)
      }

      invariant terminal == step.connection.from or passed.has(step.connection.from)
      invariant every other in passed {
        is_walked_back(wiring, other, passed, starts)
          or wiring.at(Side { terminal: other, facing: :exchange })?.from == terminal
      }

      terminal = wiring.previous(terminal) else {
        starts.push(terminal)
        break
      }
    }
  }

  prove every start: Terminal {
    every hops: Hops {
      if (every at, step in steps { wiring.allows(steps[..at], step) })
          and not passed.has(start)
          and stop_after(wiring, [], start, hops.count) is some(stop) {
        stop_after(wiring, steps, start, hops.count) == stop
      }
    }
  } by {
    unpassed_line_is_kept(wiring, steps, passed, starts, start, hops.count)
  }

  starts
}

// The wiring as it would be after some steps, without a copy of it.
type Rewiring { wiring: read Wiring, steps: [Step], moved: Map<Terminal, Terminal?> }
  claim every terminal: Terminal {
    next_stop(@wiring, @moved, terminal)
      == @wiring.after(@steps, Side { terminal, facing: :house })?.to
  }

fn Rewiring.new(wiring: Wiring, steps: [Step]) -> Rewiring {
  claim identical(result.wiring, wiring) and result.steps == steps

  var moved = Map<Terminal, Terminal?>()
  for step in steps {
    moved[step.connection.from] = if step.action == :connect { step.connection.to } else { none }
  }

  Rewiring { wiring, steps, moved }
}

fn next_stop(wiring: Wiring, moved: Map<Terminal, Terminal?>, terminal: Terminal) -> Terminal? {
  if moved.has(terminal) { moved[terminal] } else { wiring.next(terminal) }
}

fn Rewiring.end_of(self, number: Terminal) -> Terminal {
  claim reaches(@wiring, @steps, number, result)
  claim every end: Terminal {
    if reaches(@wiring, @steps, number, end)
        and @wiring.after(@steps, Side { terminal: end, facing: :house }) is none {
      end == result
    }
  }

  var terminal = number
  spec var hops = 0
  while next_stop(@wiring, @moved, terminal) is some(next) {
    invariant hops >= 0 and stop_after(@wiring, @steps, number, hops) == terminal

    terminal = next
    spec hops += 1
  }

  proof line_has_one_end(@wiring, @steps, number, Hops { count: hops }, terminal)
  terminal
}
