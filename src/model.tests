// A slow, plain reading of the rules in NOTES.md. It calls none of the merge's code, so that it can
// judge it.
import ./records { Id, Record, Work }
import ./views { Reason }
import ./wiring { Connection, Side, Step, Terminal }

data Doubt { side: Side, cause: Id }

// The last two lists are in the order of the merge.
pub type Model {
  pairs: List<Terminal>,
  pub readonly wires: List<Connection>,
  pub readonly set_aside: List<(Id, Reason)> = [],
  doubts: List<Doubt> = [],
}

pub fn Model.new(
  take pairs: List<Terminal>,
  take wires: List<Connection>,
  records: [Record],
) -> Model {
  var model = Model { pairs, wires }
  for record in records.sorted_by(record => (record.seen.counts.sum(), id_of(record))) {
    rival = records.filter(other => clash(record, other)).map(other => id_of(other)).min()
    objection: Reason? = match (rival, record.work) {
      (some(id), _) => :clashes_with(id)
      (none, :job(steps)) => model.try_job(steps)
      (none, :observation(_)) => {
        model.rule(record)
        none
      }
      (none, :order(_)) => none
    }

    model.set_aside.push((id_of(record), objection else continue))
    for side in sides(record.work) { model.doubts.push(Doubt { side, cause: id_of(record) }) }
  }

  model
}

pub fn Model.causes(self, terminal: Terminal) -> List<Id> {
  var causes = List<Id>()
  for doubt in @doubts {
    if doubt.side.terminal == terminal { causes.push_unique(doubt.cause) }
  }

  causes
}

pub fn wire_on(wires: [Connection], side: Side) -> Connection? {
  wires.first_where(wire => ends(wire).has(side))
}

fn Model.try_job(edit self, steps: [Step]) -> Reason? {
  for side in sides(:job(steps)) {
    if @causes(side.terminal).last() is some(cause) { return :depends_on(cause, side.terminal) }
  }

  var wires = @wires
  for step in steps {
    fits = match step.action {
      :connect => ends(step.connection).all(side => wire_on(wires, side) is none)
      :disconnect => wires.has(step.connection)
    }

    if not fits { return :misfit(step) }
    wires.retain(wire => wire != step.connection)
    if step.action == :connect { wires.push(step.connection) }
  }

  @wires = wires
  none
}

fn Model.rule(edit self, ruling: Record) {
  seen = sides(ruling.work)
  unconnected = @pairs.filter(pair => not @wires.any(wire => wire.from == pair or wire.to == pair))
  displaced = @wires.filter(wire => ends(wire).any(side => seen.has(side)))
  @wires = @wires.filter(wire => not displaced.has(wire)) + wires_of(ruling.work)

  unheard = @set_aside.map(((id, _)) => id).filter(id => not had(ruling, id))
  @doubts.retain(doubt => not seen.has(doubt.side) or unheard.has(doubt.cause))
  for side in displaced.flat_map(wire => ends(wire)) {
    if not seen.has(side) { @doubts.push(Doubt { side, cause: id_of(ruling) }) }
  }

  for end in wires_of(ruling.work).flat_map(wire => ends(wire)) {
    other = Side { ..end, facing: if end.facing == :house { :exchange } else { :house } }
    if seen.has(other) or @doubts.any(doubt => doubt.side == other) { continue }
    if unconnected.has(end.terminal) { @doubts.push(Doubt { side: other, cause: id_of(ruling) }) }
  }
}

fn clash(a: Record, b: Record) -> Bool {
  if a.author == b.author or had(a, id_of(b)) or had(b, id_of(a)) { return false }
  if a.work is :job(_) or b.work is :job(_) {
    return sides(a.work).any(x => sides(b.work).any(y => x.terminal == y.terminal))
  }

  shared = sides(a.work).filter(side => sides(b.work).has(side))
  shared.any(side => wire_on(wires_of(a.work), side) != wire_on(wires_of(b.work), side))
}

fn id_of(record: Record) -> Id {
  Id { author: record.author, index: record.seen.counts[record.author] }
}

fn had(record: Record, id: Id) -> Bool { id.index < record.seen.counts[id.author] }

fn ends(wire: Connection) -> List<Side> {
  [Side { terminal: wire.from, facing: :house }, Side { terminal: wire.to, facing: :exchange }]
}

fn wires_of(work: Work) -> List<Connection> {
  match work {
    :job(steps) => steps.map(step => step.connection)
    :observation(seen) => {
      var wires = List<Connection>()
      if seen.from is some(from) { wires.push(Connection { from, to: seen.terminal }) }
      if seen.to is some(to) { wires.push(Connection { from: seen.terminal, to }) }
      wires
    }
    :order(_) => []
  }
}

fn sides(work: Work) -> List<Side> {
  wired = wires_of(work).flat_map(wire => ends(wire))
  :observation(seen) = work else return wired
  wired + wiring.Facing.all.map(facing => Side { terminal: seen.terminal, facing })
}
