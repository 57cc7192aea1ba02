// A slow, plain reading of the rules in README.md and NOTES.md. It calls none of the merge's code,
// so that it can judge it.
import ./nodes { Refusal }
import ./records { Id, Record, ServiceOrder, Work }
import ./troubles { Cut, Trouble }
import ./views { Reason }
import ./wiring { Connection, Side, Step, Terminal }

data Doubt { side: Side, cause: Id }

// What the district's description says.
pub data Start {
  numbers: List<Terminal>,
  pairs: List<Terminal>,
  houses: List<Terminal>,
  wires: List<Connection>,
  serves: List<ServiceOrder>,
}

// The last three lists are in the merge's sequence.
pub type Model {
  start: Start,
  pub readonly wires: List<Connection>,
  pub readonly set_aside: List<(Id, Reason)> = [],
  doubts: List<Doubt> = [],
  orders: List<Record> = [],
}

pub fn Model.new(start: Start, records: [Record]) -> Model {
  var model = Model { start, wires: start.wires }
  for record in records.sorted_by(record => (record.seen.counts.sum(), id_of(record))) {
    rival = records.filter(other => clash(record, other)).map(other => id_of(other)).min()
    objection: Reason? = match (rival, record.work) {
      (some(id), _) => :clashes_with(id)
      (none, :job(steps)) => model.try_job(steps)
      (none, :observation(_)) => {
        model.rule(record)
        none
      }
      (none, :order(_)) => {
        model.orders.push(record)
        none
      }
    }

    model.set_aside.push((id_of(record), objection else continue))
    for side in sides(record.work) { model.doubts.push(Doubt { side, cause: id_of(record) }) }
  }

  model
}

pub fn Model.causes(self, terminal: Terminal) -> List<Id> {
  var causes = List<Id>()
  for doubt in @doubts {
    if doubt.side.terminal == terminal { causes.push_unique(doubt.cause) }
  }

  causes
}

// The id and the house of each order that stands for a number.
pub fn Model.standing(self, number: Terminal) -> List<(Id?, Terminal?)> {
  written = @orders.filter(record => record.work is :order(order) and order.number == number)
  var standing = List<(Id?, Terminal?)>()
  for order in @start.serves {
    if order.number == number and written.is_empty() { standing.push((none, order.house)) }
  }

  for record in written {
    if record.work is :order(order) and not written.any(other => had(other, id_of(record))) {
      standing.push((id_of(record), order.house))
    }
  }

  standing
}

fn Model.named_houses(self, number: Terminal) -> List<Terminal?> {
  @standing(number).map(((_, house)) => house)
}

fn Model.others_naming(self, number: Terminal, house: Terminal?) -> List<Terminal> {
  if house is none { return [] }
  @start.numbers.filter(other => other != number and @named_houses(other).has(house))
}

fn Model.is_contested(self, number: Terminal) -> Bool {
  named = @named_houses(number)
  named.any(a => named.any(b => a != b) or not @others_naming(number, a).is_empty())
}

pub fn Model.house_of(self, number: Terminal) -> Terminal? {
  if @is_contested(number) { none } else { @named_houses(number).filter_map(house => house).last() }
}

fn Model.route(self, from: Terminal) -> List<Terminal> {
  wire = @wires.first_where(wire => wire.from == from) else return [from]
  [from] + @route(wire.to)
}

// The rows of `Spare once cleared:`.
pub fn Model.offered_runs(self) -> List<List<Terminal>> {
  live = @start.numbers.flat_map(number => @route(number))
  var runs = List<List<Terminal>>()
  for pair in @start.pairs {
    if live.has(pair) or runs.any(run => run.has(pair)) { continue }
    var run: List<Terminal> = [pair]
    while @wires.first_where(wire => wire.from == run.last()) is some(next) {
      run.push(next.to)
      if next.to == pair { break }
    }

    is_whole = @wires.all(wire => run.has(wire.from) == run.has(wire.to))
    if run.size > 1 and is_whole { runs.push(run) }
  }

  runs.filter(run => not @doubts.any(doubt => run.has(doubt.side.terminal)))
}

pub fn Model.trouble(self, number: Terminal) -> Trouble? {
  route = @route(number)
  is_uncertain = @doubts.any(doubt => route.has(doubt.side.terminal))
  reached = route.first_where(terminal => @start.houses.has(terminal))
  if @is_contested(number) { return :contested }
  house = @house_of(number) else return if is_uncertain { none } else { :unordered(try reached) }
  if is_uncertain { return :unsure(house) }
  other = reached else return :cut_off(house, route[route.size - 1])
  if other == house { none } else { :crossed(house, other) }
}

// Why a device that has these records wouldn't record the work.
pub fn Model.refusal(self, work: Work) -> Refusal? {
  if work is :order(order) {
    return :house_taken(try order.house, try @others_naming(order.number, order.house).first())
  }

  :job(steps) = work else return none
  var after = copy self
  if after.try_job(steps) is some(reason) { return :objection(reason) }
  for number in @start.numbers {
    for house in @named_houses(number).filter_map(named => named) {
      if @route(number).has(house) and not after.route(number).has(house) {
        return :cuts_off(Cut { number, house })
      }
    }
  }

  none
}

pub fn wire_on(wires: [Connection], side: Side) -> Connection? {
  wires.first_where(wire => ends(wire).has(side))
}

fn Model.try_job(edit self, steps: [Step]) -> Reason? {
  for side in sides(:job(steps)) {
    if @causes(side.terminal).last() is some(cause) { return :depends_on(cause, side.terminal) }
  }

  var wires = @wires
  for step in steps {
    fits = match step.action {
      :connect => ends(step.connection).all(side => wire_on(wires, side) is none)
      :disconnect => wires.has(step.connection)
    }

    if not fits { return :misfit(step) }
    wires.retain(wire => wire != step.connection)
    if step.action == :connect { wires.push(step.connection) }
  }

  @wires = wires
  none
}

fn Model.rule(edit self, ruling: Record) {
  seen = sides(ruling.work)
  unconnected =
    @start.pairs.filter(pair => not @wires.any(wire => wire.from == pair or wire.to == pair))
  displaced = @wires.filter(wire => ends(wire).any(side => seen.has(side)))
  @wires = @wires.filter(wire => not displaced.has(wire)) + wires_of(ruling.work)

  unheard = @set_aside.map(((id, _)) => id).filter(id => not had(ruling, id))
  @doubts.retain(doubt => not seen.has(doubt.side) or unheard.has(doubt.cause))
  for side in displaced.flat_map(wire => ends(wire)) {
    if not seen.has(side) { @doubts.push(Doubt { side, cause: id_of(ruling) }) }
  }

  for end in wires_of(ruling.work).flat_map(wire => ends(wire)) {
    other = Side { ..end, facing: if end.facing == :house { :exchange } else { :house } }
    if seen.has(other) or @doubts.any(doubt => doubt.side == other) { continue }
    if unconnected.has(end.terminal) { @doubts.push(Doubt { side: other, cause: id_of(ruling) }) }
  }
}

fn clash(a: Record, b: Record) -> Bool {
  if a.author == b.author or had(a, id_of(b)) or had(b, id_of(a)) { return false }
  if a.work is :job(_) or b.work is :job(_) {
    return sides(a.work).any(x => sides(b.work).any(y => x.terminal == y.terminal))
  }

  shared = sides(a.work).filter(side => sides(b.work).has(side))
  shared.any(side => wire_on(wires_of(a.work), side) != wire_on(wires_of(b.work), side))
}

fn id_of(record: Record) -> Id {
  Id { author: record.author, index: record.seen.counts[record.author] }
}

fn had(record: Record, id: Id) -> Bool { id.index < record.seen.counts[id.author] }

fn ends(wire: Connection) -> List<Side> {
  [Side { terminal: wire.from, facing: :house }, Side { terminal: wire.to, facing: :exchange }]
}

fn wires_of(work: Work) -> List<Connection> {
  match work {
    :job(steps) => steps.map(step => step.connection)
    :observation(seen) => {
      var wires = List<Connection>()
      if seen.from is some(from) { wires.push(Connection { from, to: seen.terminal }) }
      if seen.to is some(to) { wires.push(Connection { from: seen.terminal, to }) }
      wires
    }
    :order(_) => []
  }
}

fn sides(work: Work) -> List<Side> {
  wired = wires_of(work).flat_map(wire => ends(wire))
  :observation(seen) = work else return wired
  wired + wiring.Facing.all.map(facing => Side { terminal: seen.terminal, facing })
}
