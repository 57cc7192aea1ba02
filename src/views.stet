// What a technician sees, and how each record changes it: the accepted wiring, the records that
// were set aside, the sides that those leave in doubt, and the orders that stand.
import ./orders { OrderBook }
import ./plant { Plant }
import ./records { Finding, Id, Observation, Rank, Record, Version, Work }
import ./wiring { Side, Step, Terminal, Wiring }

// Why a record was set aside.
pub type Reason =
  | clashes_with(Id)
  | depends_on(Id, Terminal)  // The job used a terminal which that record left disputed.
  | misfit(Step)

pub type View {
  pub readonly wiring: Wiring,
  pub readonly orders: Frozen<OrderBook>,
  pub readonly set_aside: Map<Id, Reason> = Map(),
  // The sides that nobody can vouch for, each with the records that put it in doubt.
  pub readonly doubts: Map<Side, Causes> = Map(),
}

type Causes = List<Rank> where it.size > 0

pub fn View.new(plant: Plant) -> View {
  claim identical(result.wiring, plant.wiring) and identical(result.orders, plant.orders)
  claim result.set_aside.is_empty() and result.doubts.is_empty()

  View { wiring: plant.wiring, orders: plant.orders }
}

pub fn View.is_disputed(self, terminal: Terminal) -> Bool {
  claim result == any facing: wiring.Facing { @doubts.has(Side { terminal, facing }) }

  @doubts.has(Side { terminal, facing: :exchange })
    or @doubts.has(Side { terminal, facing: :house })
}

// Whether the record is among those that leave a side in doubt.
pub spec fn View.blames(self, side: Side, id: Id) -> Bool { lists_cause(@doubts, side, id) }

spec fn lists_cause(doubts: Map<Side, Causes>, side: Side, id: Id) -> Bool {
  doubts.get(side) is some(causes) and any cause in causes { cause.id == id }
}

pub spec fn View.is_disputed_by(self, terminal: Terminal, id: Id) -> Bool {
  @blames(Side { terminal, facing: :exchange }, id)
    or @blames(Side { terminal, facing: :house }, id)
}

// A terminal is disputed exactly when some record is blamed for one of its sides.
pub proof fn every_dispute_has_a_cause(view: View, terminal: Terminal) {
  claim view.is_disputed(terminal) == any id: Id { view.is_disputed_by(terminal, id) }

  prove every side, causes in view.doubts { view.blames(side, causes[0].id) }
}

// The records that put either side of a terminal in doubt, in the merge's sequence.
pub fn View.causes(self, terminal: Terminal) -> List<Id> {
  claim every id: Id { result.has(id) == @is_disputed_by(terminal, id) }

  var causes = List<Rank>()
  if @doubts.get(Side { terminal, facing: :exchange }) is some(ranks) { causes.extend(ranks) }
  if @doubts.get(Side { terminal, facing: :house }) is some(ranks) { causes.extend(ranks) }
  spec unsorted = causes
  causes.sort()
  causes.dedup()
  prove every id: Id {
    if @is_disputed_by(terminal, id) {
      any cause in unsorted { cause.id == id }
    }
  }

  ids = causes.map(cause => cause.id)
  prove every cause in unsorted { ids.has(cause.id) } by { prove causes.has(cause) }
  ids
}

// Says why a job couldn't be accepted next, if it clashes with nothing.
pub fn View.objection(self, steps: [Step]) -> Reason? {
  claim (result is none) == @has_room_for(steps)
  claim if result is some(reason) { @bears_out(reason, steps) }

  for step in steps {
    for terminal in [step.connection.from, step.connection.to] {
      if @is_disputed(terminal) { return :depends_on(@latest_cause(terminal), terminal) }
    }
  }

  @wiring.first_misfit(steps).map(step => Reason.misfit(step))
}

pub spec fn View.has_room_for(self, steps: [Step]) -> Bool {
  (every step in steps {
    not @is_disputed(step.connection.from) and not @is_disputed(step.connection.to)
  }) and every at, step in steps { @wiring.allows(steps[..at], step) }
}

// Whether this is a true objection to a job.
pub spec fn View.bears_out(self, reason: Reason, steps: [Step]) -> Bool {
  match reason {
    :clashes_with(_) => false
    :depends_on(cause, terminal) => @is_disputed_by(terminal, cause) and any step in steps {
      step.connection.from == terminal or step.connection.to == terminal
    }
    :misfit(misfit) => any at, step in steps {
      step == misfit and not @wiring.allows(steps[..at], step)
    }
  }
}

// Each side's causes are in the merge's sequence, so the latest is at the end of one of them.
fn View.latest_cause(self, terminal: Terminal) -> Id {
  ends = wiring.Facing.all.filter_map(facing => @doubts.get(Side { terminal, facing })?.last())
  latest = ends.max() else panic("a disputed terminal has a cause")
  latest.id
}

// Merges the next record. `rival` is one that it clashes with, if there's any.
pub fn View.add(edit self, plant: Plant, record: Record, rival: Id?) {
  require not @set_aside.has(record.id())
  spec is_accepted = rival is none
    and if record.work is :job(steps) { (old self).has_room_for(steps) } else { true }

  // A record that's set aside changes no connection.
  claim if not is_accepted {
    @set_aside.has(record.id()) and identical(@wiring, old @wiring)
  }

  claim if is_accepted { identical(@set_aside, old @set_aside) }
  claim every id: Id {
    id == record.id() or @set_aside.get(id) == (old @set_aside).get(id)
  }

  // The reason that's given is true.
  claim if @set_aside.get(record.id()) is some(reason) {
    if rival is some(other) {
      reason == :clashes_with(other)
    } else {
      record.work is :job(steps) and (old self).bears_out(reason, steps)
    }
  }

  // A record that's set aside is blamed for the sides that it touches. No other doubt changes.
  claim if not is_accepted {
    every side: Side {
      every id: Id {
        @blames(side, id)
          == ((old self).blames(side, id) or (id == record.id() and record.work.touches(side)))
      }
    }
  }

  // A job that's accepted takes all of its steps, and neither casts a doubt nor lifts one.
  claim if is_accepted and record.work is :job(steps) {
    identical(@doubts, old @doubts)
      and every side: Side { @wiring.at(side) == (old @wiring).after(steps, side) }
  }

  // An observation that's accepted is a ruling on each side that it reports on.
  claim if is_accepted and record.work is :observation(observation) {
    @follows_ruling(old self, plant, observation, record.seen, record.id())
  }

  // An order replaces those that its author had, and changes nothing else. Nothing else changes
  // any.
  claim if is_accepted and record.work is :order(order) {
    @orders.follows(old @orders.value, order, record.id(), record.seen)
      and identical(@wiring, old @wiring)
      and identical(@doubts, old @doubts)
  } else {
    identical(@orders, old @orders)
  }

  if rival is some(other) { return @put_aside(record, :clashes_with(other)) }

  match record.work {
    :job(steps) => {
      if @objection(steps) is some(reason) { return @put_aside(record, reason) }
      if @wiring.apply(steps) is not none { panic("a job that nothing objects to fits") }
    }
    :observation(observation) => @rule(plant, observation, record.seen, record.rank())
    :order(order) => @orders.edit_value(book => book.add(order, record.id(), record.seen))
  }
}

// Whether this is `before` with one more observation accepted, whose author had `seen`.
// - A side that it reports on holds what was found there. It's only in doubt for the set-aside
//   records that the author hadn't heard of.
// - The far end of a wire that it displaces is bare, and in doubt.
// - The other side of an unconnected pair that it reaches is put in doubt, unless it's so already.
// - Every other side is as it was.
pub spec fn View.follows_ruling(
  self,
  before: View,
  plant: Plant,
  observation: Observation,
  seen: Version,
  ruling: Id,
) -> Bool {
  (every side: Side {
    @wiring.at(side)
      == if observation.reports_on(side) {
        observation.found_on(side)
      } else if displaces(observation, before.wiring, side) {
        none
      } else {
        before.wiring.at(side)
      }
  })
    and every side: Side {
      every id: Id {
        @blames(side, id)
          == if observation.reports_on(side) {
            before.blames(side, id) and before.set_aside.has(id) and not seen.has(id)
          } else {
            before.blames(side, id)
              or (id == ruling and displaces(observation, before.wiring, side))
              or (id == ruling
                and leaves_unseen(observation, plant, before.wiring, side)
                and not before.doubts.has(side))
          }
      }
    }
}

// Whether nobody looked at this side, but its wire was found missing from the other end.
pub spec fn displaces(observation: Observation, wiring: Wiring, side: Side) -> Bool {
  not observation.reports_on(side)
    and wiring.at(side) is some(wire)
    and (observation.reports_on(wire.start()) or observation.reports_on(wire.end()))
}

// Whether nobody looked at this side, but a wire was found on the other side of the same pair,
// which was thought to be unconnected.
pub spec fn leaves_unseen(
  observation: Observation,
  plant: Plant,
  wiring: Wiring,
  side: Side,
) -> Bool {
  not observation.reports_on(side)
    and (observation.from == side.terminal or observation.to == side.terminal)
    and plant.roles.get(side.terminal) == :pair
    and wiring.at(Side { terminal: side.terminal, facing: :exchange }) is none
    and wiring.at(Side { terminal: side.terminal, facing: :house }) is none
}

// Takes an observation as the truth about the sides that it reports on.
fn View.rule(edit self, plant: Plant, observation: Observation, seen: Version, rank: Rank) {
  proved require not @set_aside.has(rank.id)
  claim @follows_ruling(old self, plant, observation, seen, rank.id)
  claim identical(@set_aside, old @set_aside)

  findings = observation.findings()
  prove every side: Side {
    if observation.reports_on(side) {
      findings.has(Finding { side, connection: observation.found_on(side) })
    }
  }

  prove every side: Side {
    if not observation.reports_on(side) {
      displaces(observation, @wiring, side)
        == any finding in findings { upsets(finding, @wiring, side) }
    }
  }

  doubt_unseen_sides(edit @doubts, plant, @wiring, observation, rank)
  doubt_surprises(edit @doubts, @wiring, findings, rank)
  spec doubted = @doubts
  for at, finding in findings {
    invariant every side: Side {
      every id: Id {
        lists_cause(@doubts, side, id)
          == (lists_cause(doubted, side, id)
            and ((@set_aside.has(id) and not seen.has(id))
              or every done in findings[..at] { done.side != side }))
      }
    }

    settle(edit @doubts, finding.side, @set_aside, seen)
  }

  rewire(edit @wiring, observation)
}

// If nobody recorded the wire to a pair, there may be another that goes on from it.
fn doubt_unseen_sides(
  edit doubts: Map<Side, Causes>,
  plant: Plant,
  wiring: Wiring,
  observation: Observation,
  cause: Rank,
) {
  claim every side: Side {
    every id: Id {
      lists_cause(doubts, side, id)
        == (lists_cause(old doubts, side, id)
          or (id == cause.id
            and leaves_unseen(observation, plant, wiring, side)
            and not (old doubts).has(side)))
    }
  }

  sides = observation.sides_beyond()
  for at, side in sides {
    invariant every other: Side {
      doubts.has(other)
        == ((old doubts).has(other)
          or (sides[..at].has(other) and leaves_unseen(observation, plant, wiring, other)))
    }

    invariant every other: Side {
      every id: Id {
        lists_cause(doubts, other, id)
          == (lists_cause(old doubts, other, id)
            or (id == cause.id and doubts.has(other) and not (old doubts).has(other)))
      }
    }

    is_unconnected_pair = plant.roles[side.terminal] == :pair and wiring.is_bare(side.terminal)
    if is_unconnected_pair and not doubts.has(side) { cast_doubt(edit doubts, side, cause) }
  }
}

// Whether the side is an end of a wire that wasn't where the finding looked for it.
spec fn upsets(finding: Finding, wiring: Wiring, side: Side) -> Bool {
  wiring.at(finding.side) is some(wire) and wire != finding.connection and wire.uses_side(side)
}

// If a wire isn't where it was thought to be, nobody knows what's at its other end either.
fn doubt_surprises(
  edit doubts: Map<Side, Causes>,
  wiring: Wiring,
  findings: [Finding],
  cause: Rank,
) {
  claim every side: Side {
    every id: Id {
      lists_cause(doubts, side, id)
        == (lists_cause(old doubts, side, id)
          or (id == cause.id and any finding in findings { upsets(finding, wiring, side) }))
    }
  }

  for at, finding in findings {
    invariant every side: Side {
      every id: Id {
        lists_cause(doubts, side, id)
          == (lists_cause(old doubts, side, id)
            or (id == cause.id and any done in findings[..at] { upsets(done, wiring, side) }))
      }
    }

    if wiring.at(finding.side) is some(thought) and thought != finding.connection {
      cast_doubt(edit doubts, thought.start(), cause)
      cast_doubt(edit doubts, thought.end(), cause)
    }
  }
}

// Lifts a side's doubts, except those from set-aside records that the observer hadn't heard of.
fn settle(
  edit doubts: Map<Side, Causes>,
  settled: Side,
  set_aside: Map<Id, Reason>,
  seen: Version,
) {
  claim every side: Side {
    every id: Id {
      lists_cause(doubts, side, id)
        == (lists_cause(old doubts, side, id)
          and (side != settled or (set_aside.has(id) and not seen.has(id))))
    }
  }

  causes = doubts.get(settled) else return
  unheard = causes.filter(cause => set_aside.has(cause.id) and not seen.has(cause.id))
  if unheard.is_empty() { doubts.swap_remove(settled) } else { doubts[settled] = unheard }
}

fn rewire(edit wiring: Wiring, observation: Observation) {
  claim every side: Side {
    wiring.at(side)
      == if observation.reports_on(side) {
        observation.found_on(side)
      } else if displaces(observation, old wiring, side) {
        none
      } else {
        (old wiring).at(side)
      }
  }

  wiring.clear(Side { terminal: observation.terminal, facing: :exchange })
  wiring.clear(Side { terminal: observation.terminal, facing: :house })
  if observation.incoming() is some(wire) { wiring.join(wire) }
  if observation.outgoing() is some(wire) { wiring.join(wire) }
}

fn View.put_aside(edit self, record: Record, reason: Reason) {
  claim every side: Side {
    every id: Id {
      @blames(side, id)
        == ((old self).blames(side, id) or (id == record.id() and record.work.touches(side)))
    }
  }

  rank = record.rank()
  @set_aside[rank.id] = reason
  sides = record.work.sides()
  proof records.sides_are_those_touched(record.work)
  for at, side in sides {
    invariant every other: Side {
      every id: Id {
        @blames(other, id)
          == ((old self).blames(other, id) or (id == rank.id and sides[..at].has(other)))
      }
    }

    cast_doubt(edit @doubts, side, rank)
  }
}

fn cast_doubt(edit doubts: Map<Side, Causes>, doubted: Side, cause: Rank) {
  claim every side: Side {
    every id: Id {
      lists_cause(doubts, side, id)
        == (lists_cause(old doubts, side, id) or (side == doubted and id == cause.id))
    }
  }

  edit causes = doubts.get_or_insert(doubted, [cause])
  if causes.last() != cause { causes.push(cause) }
}
