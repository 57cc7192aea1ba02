// Which terminal is joined to which. Only this module can change that, so it keeps the rules that
// a side has one connection at most, and that a job's steps are taken all together or not at all.

// A terminal's position in the plant's list.
pub type Terminal = Size

// The way that a side of a terminal faces along a line.
pub type Facing = exchange | house

pub data Side { terminal: Terminal, facing: Facing }

// Joins the house side of `from` to the exchange side of `to`.
pub data Connection { from: Terminal, to: Terminal }

pub fn Connection.start(self) -> Side { Side { terminal: @from, facing: :house } }

pub fn Connection.end(self) -> Side { Side { terminal: @to, facing: :exchange } }

pub fn Connection.uses_side(self, side: Side) -> Bool { side == @start() or side == @end() }

pub type Action = connect | disconnect

pub data Step { action: Action, connection: Connection }

// What both of the step's sides have to hold before it.
fn Step.needs(self) -> Connection? {
  if @action == :disconnect { @connection } else { none }
}

// What both of the step's sides hold after it.
fn Step.leaves(self) -> Connection? {
  if @action == :connect { @connection } else { none }
}

pub type Wiring { by_side: Map<Side, Connection> = Map() }
  // A connection is on both of its own sides, and on no other.
  claim every side, connection in @by_side {
    connection.uses_side(side)
      and @by_side.get(connection.start()) == connection
      and @by_side.get(connection.end()) == connection
  }

pub fn Wiring.new() -> Wiring {
  claim every side: Side { result.at(side) is none }

  Wiring {}
}

pub fn Wiring.at(self, side: Side) -> Connection? { @by_side.get(side) }

pub fn Wiring.is_bare(self, terminal: Terminal) -> Bool {
  @at(Side { terminal, facing: :exchange }) is none
    and @at(Side { terminal, facing: :house }) is none
}

// Whether the connection is on any side at all.
pub spec fn Wiring.holds(self, connection: Connection) -> Bool {
  any side: Side { @at(side) == connection }
}

// Each side of a terminal has at most one connection.
pub proof fn one_connection_per_side(wiring: Wiring, a: Connection, b: Connection) {
  require wiring.holds(a), wiring.holds(b)

  claim if a.from == b.from or a.to == b.to { a == b }
}

// The terminal that's one wire further from the exchange.
pub fn Wiring.next(self, terminal: Terminal) -> Terminal? {
  claim every to: Terminal { (result == to) == @holds(Connection { from: terminal, to }) }

  @at(Side { terminal, facing: :house })?.to
}

// The terminal that's one wire nearer to the exchange.
pub fn Wiring.previous(self, terminal: Terminal) -> Terminal? {
  claim every from: Terminal {
    (result == from) == @holds(Connection { from, to: terminal })
  }

  @at(Side { terminal, facing: :exchange })?.from
}

// Whether a wire joins each of the route's terminals to the next. Claims about routes use this and
// the two below, which read the sides themselves, so a slip in `next` or `previous` can't fool
// them.
pub spec fn Wiring.has_route(self, route: [Terminal]) -> Bool {
  route.size > 0 and every at in 1..route.size {
    @at(Side { terminal: route[at - 1], facing: :house })?.to == route[at]
  }
}

// Whether no wire leads to the terminal.
pub spec fn Wiring.starts_at(self, terminal: Terminal) -> Bool {
  @at(Side { terminal, facing: :exchange }) is none
}

// Whether no wire leads on from the terminal.
pub spec fn Wiring.ends_at(self, terminal: Terminal) -> Bool {
  @at(Side { terminal, facing: :house }) is none
}

// Whether the wires follow the route as far as `end`, and stop there.
pub spec fn Wiring.runs_to(self, route: [Terminal], end: Terminal) -> Bool {
  @has_route(route) and route.last() == end and @ends_at(end)
}

// What a side holds once all of the steps have been taken.
pub spec fn Wiring.after(self, steps: [Step], side: Side) -> Connection? {
  last = steps.last() else return @at(side)
  if not last.connection.uses_side(side) { return @after(steps[..steps.size - 1], side) }
  if last.action == :connect { last.connection } else { none }
}

// Whether a step can follow the earlier ones: it joins two free sides, or parts two joined ones.
pub spec fn Wiring.allows(self, earlier: [Step], step: Step) -> Bool {
  start = @after(earlier, step.connection.start())
  end = @after(earlier, step.connection.end())
  match step.action {
    :connect => start is none and end is none
    :disconnect => start == step.connection and end == step.connection
  }
}

// Returns the first step that can't be taken after the ones before it.
pub fn Wiring.first_misfit(self, steps: [Step]) -> Step? {
  claim (result is none) == every at, step in steps { @allows(steps[..at], step) }
  claim if result is some(misfit) {
    any at, step in steps { step == misfit and not @allows(steps[..at], step) }
  }

  var changes = Map<Side, Connection?>()
  for at, step in steps {
    invariant every side: Side { @changed(changes, side) == @after(steps[..at], side) }

    start = step.connection.start()
    end = step.connection.end()
    if @changed(changes, start) != step.needs() or @changed(changes, end) != step.needs() {
      return step
    }

    changes[start] = step.leaves()
    changes[end] = step.leaves()
  }

  none
}

fn Wiring.changed(self, changes: Map<Side, Connection?>, side: Side) -> Connection? {
  if changes.has(side) { changes[side] } else { @at(side) }
}

// Takes all of the steps. If one of them doesn't fit, takes none and returns that one.
pub fn Wiring.apply(edit self, steps: [Step]) -> Step? {
  claim (result is none) == every at, step in steps { (old self).allows(steps[..at], step) }
  claim if result is none {
    every side: Side { @at(side) == (old self).after(steps, side) }
  } else {
    identical(self, old self)
  }

  if @first_misfit(steps) is some(step) { return step }

  for at, step in steps {
    invariant every side: Side { @at(side) == (old self).after(steps[..at], side) }

    match step.action {
      :connect => @join(step.connection)
      :disconnect => @clear(step.connection.start())
    }
  }

  none
}

// Makes the connection, and removes whatever was on its two sides.
pub fn Wiring.join(edit self, connection: Connection) {
  claim every side: Side {
    @at(side)
      == if connection.uses_side(side) {
        connection
      } else if (old self).at(side) is some(had)
          and had.from != connection.from
          and had.to != connection.to {
            had
          } else {
            none
          }
  }

  @clear(connection.start())
  @clear(connection.end())
  @by_side[connection.start()] = connection
  @by_side[connection.end()] = connection
}

// Removes the connection that's on a side, from both of its ends.
pub fn Wiring.clear(edit self, cleared: Side) {
  claim every side: Side {
    @at(side)
      == if (old self).at(side) is some(had) and not had.uses_side(cleared) { had } else { none }
  }

  connection = @at(cleared) else return
  @by_side.swap_remove(connection.start())
  @by_side.swap_remove(connection.end())
}
