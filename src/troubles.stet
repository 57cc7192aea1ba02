// Compares where each line runs, or would after a job, with where its number's orders say that it
// should.
import ./plant { Plant }
import ./tracing { Line }
import ./views { View }
import ./wiring { Side, Step, Terminal, Wiring }

// `house` is the one that the number should reach.
pub type Trouble =
  | contested
  | unsure(house: Terminal)
  | cut_off(house: Terminal, stop: Terminal)
  | crossed(house: Terminal, reached: Terminal)
  | unordered(reached: Terminal)

pub fn trouble_on(plant: Plant, view: View, line: Line) -> Trouble? {
  spec start = line.route[0]
  spec last = line.route[line.route.size - 1]
  spec ordered = view.orders.house_of(start)
  spec is_at_a_house = plant.roles.get(last) == :house
  claim (result == :contested) == view.orders.is_contested(start)
  claim every house: Terminal {
    (result == :unsure(house)) == (ordered == house and line.is_uncertain)
  }

  claim every house: Terminal {
    every end: Terminal {
      (result == :cut_off(house, end))
        == (ordered == house and not line.is_uncertain and end == last and not is_at_a_house)
    }
  }

  claim every house: Terminal {
    every end: Terminal {
      (result == :crossed(house, end))
        == (ordered == house
          and not line.is_uncertain
          and end == last
          and is_at_a_house
          and end != house)
    }
  }

  claim every end: Terminal {
    (result == :unordered(end))
      == (ordered is none
        and not view.orders.is_contested(start)
        and not line.is_uncertain
        and end == last
        and is_at_a_house)
  }

  number = line.route[0]
  if view.orders.is_contested(number) { return :contested }

  end = line.end()
  reaches_a_house = plant.roles[end] == :house
  match view.orders.house_of(number) {
    some(house) if line.is_uncertain => :unsure(house)
    some(house) if not reaches_a_house => :cut_off(house, end)
    some(house) if end != house => :crossed(house, end)
    none if reaches_a_house and not line.is_uncertain => :unordered(end)
    else => none
  }
}

pub data Cut { number: Terminal, house: Terminal }

// Returns the first number that reaches its house, but wouldn't after a job. The job has to fit the
// wiring. This only traces the lines that it takes a wire from.
pub fn first_cut(view: View, steps: [Step]) -> Cut? {
  if view.orders.is_empty() { return none }

  var moved = Map<Terminal, Terminal?>()
  for step in steps {
    moved[step.connection.from] = if step.action == :connect { step.connection.to } else { none }
  }

  for number in starts_of_parted_lines(view.wiring, steps).sorted() {
    house = view.orders.house_of(number) else continue
    if tracing.trace(view, number).end() == house
        and end_after(view.wiring, moved, number) != house {
      return Cut { number, house }
    }
  }

  none
}

// Follows each wire that's disconnected back toward the exchange. No terminal is passed twice, so a
// ring ends the walk, and a long line is only walked once.
fn starts_of_parted_lines(wiring: Wiring, steps: [Step]) -> List<Terminal> {
  var starts = List<Terminal>(), passed = Set<Terminal>()
  for step in steps {
    if step.action == :connect { continue }
    var terminal = step.connection.from
    while passed.add(terminal) {
      wire = wiring.at(Side { terminal, facing: :exchange }) else {
        starts.push(terminal)
        break
      }

      terminal = wire.from
    }
  }

  starts
}

// Where a line would end, if the house side of each terminal in `moved` led where that says.
fn end_after(wiring: Wiring, moved: Map<Terminal, Terminal?>, number: Terminal) -> Terminal {
  var terminal = number
  loop {
    next = if moved.has(terminal) {
      moved[terminal]
    } else {
      wiring.at(Side { terminal, facing: :house })?.to
    }

    terminal = next else return terminal
  }
}
