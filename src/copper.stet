// The wires that are really in the cabinets during a simulation. No node can see them, except by an
// observation. This shares no logic with the merge, so that it can judge it.
import ./plant { Plant }
import ./records { Observation }
import ./views { View }
import ./wiring { Side, Step, Terminal, Wiring }

pub type Copper { terminals: List<Ends> }

// Where the wires on a terminal's two sides lead.
data Ends { from: Terminal?, to: Terminal? }

fn recorded_ends(wiring: Wiring, terminal: Terminal) -> Ends {
  Ends {
    from: wiring.at(Side { terminal, facing: :exchange })?.from,
    to: wiring.at(Side { terminal, facing: :house })?.to,
  }
}

pub fn Copper.new(plant: Plant) -> Copper {
  Copper { terminals: plant.terminals().map(terminal => recorded_ends(plant.wiring, terminal)) }
}

// Does a job as a technician in a hurry would, who pulls out any unexpected wire that's in the way.
pub fn Copper.perform(edit self, steps: [Step]) {
  for step in steps {
    from = step.connection.from
    to = step.connection.to
    if @terminals[from].to is some(far_end) { @terminals[far_end].from = none }
    if @terminals[to].from is some(far_end) { @terminals[far_end].to = none }
    @terminals[from].to = if step.action == :connect { to } else { none }
    @terminals[to].from = if step.action == :connect { from } else { none }
  }
}

pub fn Copper.observe(self, terminal: Terminal) -> Observation {
  Observation { terminal, from: @terminals[terminal].from, to: @terminals[terminal].to }
}

// Where the line from a number really ends.
pub fn Copper.end_of(self, number: Terminal) -> Terminal {
  var terminal = number
  while @terminals[terminal].to is some(next) { terminal = next }
  terminal
}

// Finds a terminal that the view is wrong about, though it doesn't call it disputed.
pub fn Copper.find_mistake(self, view: View) -> Terminal? {
  for terminal, ends in @terminals {
    if not view.is_disputed(terminal) and recorded_ends(view.wiring, terminal) != ends {
      return terminal
    }
  }

  none
}
