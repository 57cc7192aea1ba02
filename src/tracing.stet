// Reads a view for the people in the field: where each line runs, which pairs are spare, and which
// terminals somebody has to look at.
import ./plant { Plant }
import ./records { Id }
import ./views { View }
import ./wiring { Side, Terminal }

// `route` starts at the exchange, and goes as far as the accepted connections do.
pub data Line { route: Route, is_uncertain: Bool }

pub type Route = List<Terminal> where it.size > 0

pub fn Line.end(self) -> Terminal { @route[@route.size - 1] }

// Whether the line follows accepted connections from `start` until there are no more.
pub spec fn Line.is_traced_from(self, start: Terminal, view: View) -> Bool {
  @route[0] == start and view.wiring.runs_to(@route, @route[@route.size - 1])
}

pub fn trace(view: View, start: Terminal) -> Line {
  // No other terminal can be reached twice, since it has one way in. So this rules out a loop.
  require view.wiring.previous(start) is none
  claim result.is_traced_from(start, view)
  claim result.is_uncertain == any terminal in result.route { view.is_disputed(terminal) }

  var route: Route = [start]
  while view.wiring.next(route[route.size - 1]) is some(next) { route.push(next) }

  Line { route, is_uncertain: route.any(terminal => view.is_disputed(terminal)) }
}

// Traces a line from each terminal at the exchange.
pub fn lines(plant: Plant, view: View) -> List<Line> {
  claim every start, role in plant.roles {
    if role == :exchange {
      any line in result { line.is_traced_from(start, view) }
    }
  }

  claim every line in result {
    plant.roles.get(line.route[0]) == :exchange and line.is_traced_from(line.route[0], view)
  }

  claim every line in result {
    line.is_uncertain == any terminal in line.route { view.is_disputed(terminal) }
  }

  plant.terminals()
    .filter(terminal => plant.roles[terminal] == :exchange)
    .map(start => trace(view, start))
}

// For each record that still leaves any side in doubt, the starts of the lines that it affects.
pub fn lines_in_doubt(view: View, traced: [Line]) -> Map<Id, List<Terminal>> {
  var starts = Map<Id, List<Terminal>>()
  for _, causes in view.doubts {
    for cause in causes { starts[cause.id] = [] }
  }

  for line in traced {
    causes = Set.of(line.route.flat_map(terminal => view.causes(terminal)))
    for id in causes { starts[id].push(line.route[0]) }
  }

  starts
}

pub fn spares(plant: Plant, view: View) -> List<Terminal> {
  claim every terminal: Terminal {
    result.has(terminal)
      == (plant.roles.get(terminal) == :pair
        and not view.is_disputed(terminal)
        and view.wiring.at(Side { terminal, facing: :exchange }) is none
        and view.wiring.at(Side { terminal, facing: :house }) is none)
  }

  plant.terminals().filter(terminal => is_spare(plant, view, terminal))
}

pub fn is_spare(plant: Plant, view: View, terminal: Terminal) -> Bool {
  plant.roles[terminal] == :pair
    and not view.is_disputed(terminal)
    and view.wiring.is_bare(terminal)
}

pub fn to_inspect(plant: Plant, view: View) -> List<Terminal> {
  claim every terminal in 0..plant.roles.size { result.has(terminal) == view.is_disputed(terminal) }

  plant.terminals().filter(terminal => view.is_disputed(terminal))
}
