// Merges a history into what a technician sees: the accepted wiring, the records that were set
// aside, and the sides that those leave in doubt.
import ./history { History, clash }
import ./records { Id, Observation, Rank, Record, Version, Work }
import ./wiring { Side, Step, Terminal, Wiring }

// Why a record was set aside.
pub type Reason =
  | clashes_with(Id)
  | depends_on(Id, Terminal)  // The job used a terminal which that record left disputed.
  | misfit(Step)

pub type View {
  pub readonly wiring: Wiring,
  pub readonly set_aside: Map<Id, Reason> = Map(),
  // The sides that nobody can vouch for, each with the records that put it in doubt.
  pub readonly doubts: Map<Side, Causes> = Map(),
}

type Causes = List<Rank> where it.size > 0

pub fn merge(start: Wiring, history: History) -> View {
  claim every a: Id {
    every b: Id {
      if clash(history.chains, a, b) { result.set_aside.has(a) }
    }
  }

  var view = View { wiring: start }
  order = history.in_order()
  for at, id in order {
    invariant every done in order[..at] {
      if history.rivals.has(done) { view.set_aside.has(done) }
    }

    view.add(history.record(id), history.rivals.get(id))
  }

  view
}

pub fn View.is_disputed(self, terminal: Terminal) -> Bool {
  claim result == any facing: wiring.Facing { @doubts.has(Side { terminal, facing }) }

  @doubts.has(Side { terminal, facing: :exchange })
    or @doubts.has(Side { terminal, facing: :house })
}

// The records that put either side of a terminal in doubt, in the order that they did.
pub fn View.causes(self, terminal: Terminal) -> List<Id> {
  var causes = List<Rank>()
  for facing in wiring.Facing.all {
    if @doubts.get(Side { terminal, facing }) is some(ranks) { causes.extend(ranks) }
  }

  causes.sort()
  causes.dedup()
  causes.map(cause => cause.id)
}

// Says why a job couldn't be accepted next, if it clashes with nothing.
pub fn View.objection(self, steps: [Step]) -> Reason? {
  claim (result is none) == @has_room_for(steps)

  for step in steps {
    for terminal in [step.connection.from, step.connection.to] {
      if @is_disputed(terminal) { return :depends_on(@latest_cause(terminal), terminal) }
    }
  }

  @wiring.first_misfit(steps).map(step => Reason.misfit(step))
}

pub spec fn View.has_room_for(self, steps: [Step]) -> Bool {
  (every step in steps {
    not @is_disputed(step.connection.from) and not @is_disputed(step.connection.to)
  }) and every at, step in steps { @wiring.allows(steps[..at], step) }
}

fn View.latest_cause(self, terminal: Terminal) -> Id {
  @causes(terminal).last() else panic("a disputed terminal has a cause")
}

// Merges the next record. `rival` is one that it clashes with, if there's any.
pub fn View.add(edit self, record: Record, rival: Id?) {
  spec is_accepted = rival is none
    and if record.work is :job(steps) { (old self).has_room_for(steps) } else { true }

  // A record that's set aside changes no connection, and every side that it names is in doubt.
  claim if not is_accepted {
    @set_aside.has(record.id())
      and identical(@wiring, old @wiring)
      and every side in record.work.sides() { @doubts.has(side) }
  }

  claim if is_accepted { identical(@set_aside, old @set_aside) }
  claim every id, _ in old @set_aside { @set_aside.has(id) }

  // A job that's accepted takes all of its steps.
  claim if is_accepted and record.work is :job(steps) {
    every side: Side { @wiring.at(side) == (old @wiring).after(steps, side) }
  }

  // An observation that's accepted is a ruling on each side that it reports on.
  claim if is_accepted and record.work is :observation(observation) {
    every finding in observation.findings() {
      @wiring.at(finding.side) == finding.connection
        and @doubts.has(finding.side) == (old self).outlasts_ruling(finding.side, record.seen)
    }
  }

  // Nothing else lifts a doubt.
  claim every side, _ in old @doubts {
    @doubts.has(side)
      or (is_accepted and record.work is :observation(observation) and observation.reports_on(side))
  }

  if rival is some(other) { return @put_aside(record, :clashes_with(other)) }

  match record.work {
    :job(steps) => {
      if @objection(steps) is some(reason) { return @put_aside(record, reason) }
      if @wiring.apply(steps) is not none { panic("a job that nothing objects to fits") }
    }
    :observation(observation) => @rule(observation, record.seen, record.rank())
  }
}

// Takes an observation as the truth about the sides that it reports on.
fn View.rule(edit self, observation: Observation, seen: Version, rank: Rank) {
  claim every finding in observation.findings() {
    @wiring.at(finding.side) == finding.connection
      and @doubts.has(finding.side) == (old self).outlasts_ruling(finding.side, seen)
  }

  claim every side, _ in old @doubts { @doubts.has(side) or observation.reports_on(side) }
  claim identical(@set_aside, old @set_aside)

  findings = observation.findings()
  for finding in findings {
    // If a wire isn't where it was thought to be, nobody knows what's at its other end either.
    if @wiring.at(finding.side) is some(thought) and thought != finding.connection {
      cast_doubt(edit @doubts, thought.start(), rank)
      cast_doubt(edit @doubts, thought.end(), rank)
    }
  }

  for finding in findings { @settle(finding.side, seen) }

  @wiring.clear(Side { terminal: observation.terminal, facing: :exchange })
  @wiring.clear(Side { terminal: observation.terminal, facing: :house })
  if observation.incoming() is some(wire) { @wiring.join(wire) }
  if observation.outgoing() is some(wire) { @wiring.join(wire) }
}

pub spec fn View.outlasts_ruling(self, side: Side, seen: Version) -> Bool {
  @doubts.get(side) is some(causes)
    and any cause in causes { @set_aside.has(cause.id) and not seen.has(cause.id) }
}

// Lifts a side's doubts, except those from set-aside records that the observer hadn't heard of.
fn View.settle(edit self, side: Side, seen: Version) {
  causes = @doubts.get(side) else return
  unheard = causes.filter(cause => @set_aside.has(cause.id) and not seen.has(cause.id))
  if unheard.is_empty() { @doubts.swap_remove(side) } else { @doubts[side] = unheard }
}

fn View.put_aside(edit self, record: Record, reason: Reason) {
  rank = record.rank()
  @set_aside[rank.id] = reason
  for side in record.work.sides() { cast_doubt(edit @doubts, side, rank) }
}

fn cast_doubt(edit doubts: Map<Side, Causes>, side: Side, cause: Rank) {
  edit causes = doubts.get_or_insert(side, [cause])
  if causes.last() != cause { causes.push(cause) }
}
