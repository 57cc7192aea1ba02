// Defines what it is to merge a history into a view, and states the rules that every such view
// keeps. The merge that nodes run is in checkpoints.stet.
part convergence, disputes, service

import ./history as histories {
  History, clash, filed, had, is_after, is_sequence, is_sequence_through, ranks_below,
}
import ./orders { Standing }
import ./plant { Plant }
import ./records { Id, Observation, Record }
import ./tracing { Line }
import ./troubles { trouble_on }
import ./views { View, displaces, leaves_unseen }
import ./wiring { Side, Terminal, Wiring }

// Merges every record from the start. No node calls this. Tests and `simulate` judge the views that
// come from checkpoints against it, so it has to stay apart from those.
pub fn plain_merge(plant: Plant, history: History) -> View {
  claim is_merge(result, plant, history)

  var view = View.new(plant)
  sequence = history.sequence()
  for at, id in sequence {
    invariant replays_to(view, plant, history, sequence[..at])

    view.add(plant, history.record(id).value, history.rivals.get(id))
  }

  view
}

// Whether the view is what comes of adding each of the history's records in sequence.
pub spec fn is_merge(view: View, plant: Plant, history: History) -> Bool {
  any sequence: Sequence {
    is_sequence(history.chains, sequence.ids) and replays_to(view, plant, history, sequence.ids)
  }
}

// The same, of just the records as far as `last`.
pub spec fn is_merge_through(view: View, plant: Plant, history: History, last: Id?) -> Bool {
  any sequence: Sequence {
    is_sequence_through(history.chains, sequence.ids, last)
      and replays_to(view, plant, history, sequence.ids)
  }
}

pub spec data Sequence { ids: List<Id> }

pub spec fn replays_to(view: View, plant: Plant, history: History, sequence: [Id]) -> Bool {
  replay(plant, history, sequence) is some(replayed) and identical(replayed, view)
}

pub spec fn replay(plant: Plant, history: History, sequence: [Id]) -> View? {
  id = sequence.last() else return View.new(plant)
  before = try replay(plant, history, sequence[..sequence.size - 1])
  added(before, plant, try filed(history.chains, id), history.rivals.get(id))
}

// `View.add` in a form that claims can call. To a proof, it's none if that call wouldn't return.
pub fn added(view: View, plant: Plant, record: Record, rival: Id?) -> View? {
  var next = view
  next.add(plant, record, rival)
  next
}

pub spec fn touches(history: History, id: Id, side: Side) -> Bool {
  filed(history.chains, id) is some(record) and record.work.touches(side)
}

pub spec fn names(history: History, id: Id, terminal: Terminal) -> Bool {
  touches(history, id, Side { terminal, facing: :exchange })
    or touches(history, id, Side { terminal, facing: :house })
}

pub spec fn is_job(history: History, id: Id) -> Bool {
  filed(history.chains, id) is some(record) and record.work is :job(_)
}

// Whether `ruling` is an accepted observation of the side, by somebody who had the record `id`.
pub spec fn rules_on(view: View, history: History, ruling: Id, id: Id, side: Side) -> Bool {
  had(history.chains, ruling, id)
    and not is_job(history, ruling)
    and touches(history, ruling, side)
    and not view.set_aside.has(ruling)
}

// Two records that clash are both set aside.
pub proof fn clashes_are_set_aside(view: View, plant: Plant, history: History, a: Id, b: Id) {
  require is_merge(view, plant, history), clash(history.chains, a, b)

  claim view.set_aside.has(a) and view.set_aside.has(b)

  prove every sequence: Sequence {
    if is_sequence(history.chains, sequence.ids)
        and replays_to(view, plant, history, sequence.ids) {
      view.set_aside.has(a) and view.set_aside.has(b)
    }
  } by {
    rivals_are_set_aside(view, plant, history, sequence.ids)
  }
}

// A set-aside record leaves each of its sides in doubt until a later ruling on it, and no longer.
// It leaves no other side in doubt.
pub proof fn in_doubt_until_ruled_on(
  view: View,
  plant: Plant,
  history: History,
  id: Id,
  side: Side,
) {
  require is_merge(view, plant, history), view.set_aside.has(id)

  claim view.blames(side, id)
    == (touches(history, id, side)
      and not any ruling: Id { rules_on(view, history, ruling, id, side) })

  prove every sequence: Sequence {
    if is_sequence(history.chains, sequence.ids)
        and replays_to(view, plant, history, sequence.ids) {
      view.blames(side, id)
        == (touches(history, id, side)
          and not any ruling: Id { rules_on(view, history, ruling, id, side) })
    }
  } by {
    doubt_so_far(view, plant, history, sequence.ids, sequence.ids.size, id, side)
  }
}

// A job is set aside if its author had a set-aside record that names one of its terminals, unless
// they also had a ruling on each side which that record touched there.
pub proof fn dependents_are_set_aside(
  view: View,
  plant: Plant,
  history: History,
  id: Id,
  side: Side,
  job: Id,
) {
  require is_merge(view, plant, history), view.set_aside.has(id), touches(history, id, side)
  require is_job(history, job), had(history.chains, job, id), names(history, job, side.terminal)

  claim view.set_aside.has(job) or any ruling: Id {
    rules_on(view, history, ruling, id, side) and had(history.chains, job, ruling)
  }

  prove every sequence: Sequence {
    if is_sequence(history.chains, sequence.ids)
        and replays_to(view, plant, history, sequence.ids)
        and not view.set_aside.has(job) {
      any ruling: Id {
        rules_on(view, history, ruling, id, side) and had(history.chains, job, ruling)
      }
    }
  } by {
    accepted_job_had_a_ruling(view, plant, history, sequence.ids, id, side, job)
  }
}

// Nothing is set aside or doubted without cause. `before` is the merge of the records that come
// ahead of the one at `at`.
pub proof fn nothing_is_made_up(
  view: View,
  plant: Plant,
  history: History,
  sequence: [Id],
  at: Int,
  before: View,
  record: Record,
) {
  require is_sequence(history.chains, sequence), replays_to(view, plant, history, sequence)
  require 0 <= at < sequence.size, replays_to(before, plant, history, sequence[..at])
  require filed(history.chains, sequence[at]) == record

  // A record is set aside exactly if it clashes, or is a job that there was no room for.
  claim view.set_aside.has(sequence[at])
    == ((any rival: Id { clash(history.chains, sequence[at], rival) })
      or (record.work is :job(steps) and not before.has_room_for(steps)))

  // The reason that's given is true.
  claim if view.set_aside.get(sequence[at]) is some(reason) {
    if reason is :clashes_with(rival) {
      clash(history.chains, sequence[at], rival)
    } else {
      record.work is :job(steps) and before.bears_out(reason, steps)
    }
  }

  // An accepted record is only blamed for the far end of a wire that it found missing, or the
  // unseen side of an unconnected pair that it found a wire to.
  claim every side: Side {
    if view.blames(side, sequence[at]) and not view.set_aside.has(sequence[at]) {
      record.work is :observation(observation)
        and (displaces(observation, before.wiring, side)
          or leaves_unseen(observation, plant, before.wiring, side))
    }
  }

  unmerged_leaves_no_mark(before, plant, history, sequence[..at], sequence[at])
  verdict_stands(view, plant, history, sequence, sequence.size, at)
}

// Every record that a view sets aside or blames is in the history.
pub proof fn only_records_are_blamed(
  view: View,
  plant: Plant,
  history: History,
  id: Id,
  side: Side,
) {
  require is_merge(view, plant, history), not history.has(id)

  claim not view.set_aside.has(id) and not view.blames(side, id)

  prove every sequence: Sequence {
    if is_sequence(history.chains, sequence.ids)
        and replays_to(view, plant, history, sequence.ids) {
      not view.set_aside.has(id) and not view.blames(side, id)
    }
  } by {
    unmerged_leaves_no_mark(view, plant, history, sequence.ids, id)
  }
}

// The harm that all this is to prevent. If two technicians used one terminal, each unaware of the
// other, nobody is told to trust it until somebody who had both jobs has looked.
pub proof fn claimed_twice_is_not_trusted(
  view: View,
  plant: Plant,
  history: History,
  a: Id,
  b: Id,
  terminal: Terminal,
) {
  require is_merge(view, plant, history), terminal < plant.roles.size
  require is_job(history, a), names(history, a, terminal)
  require is_job(history, b), names(history, b, terminal)
  require a != b, not had(history.chains, a, b), not had(history.chains, b, a)
  require not any look: Id {
    not is_job(history, look)
      and names(history, look, terminal)
      and had(history.chains, look, a)
      and had(history.chains, look, b)
  }

  claim not tracing.spares(plant, view).has(terminal)
  claim tracing.to_inspect(plant, view).has(terminal)
  claim every line in tracing.lines(plant, view) {
    if line.route.has(terminal) { line.is_uncertain }
  }

  sharing_a_terminal(history, a, b, terminal)
  clashes_are_set_aside(view, plant, history, a, b)
  (earlier, later) = if ranks_below(history.chains, a, b) { (a, b) } else { (b, a) }
  prove every side: Side {
    if side.terminal == terminal and touches(history, later, side) { view.blames(side, later) }
  } by {
    // A ruling on the later job would clash with the earlier one.
    prove every look: Id { not rules_on(view, history, look, later, side) }

    in_doubt_until_ruled_on(view, plant, history, later, side)
  }
}

// If an accepted observation finds a wire to a pair that the records had unconnected, nobody is
// told to trust that pair while it has a side that neither this nor a later accepted one has seen.
pub proof fn unrecorded_wire_is_not_trusted(
  view: View,
  plant: Plant,
  history: History,
  sequence: [Id],
  at: Int,
  before: View,
  side: Side,
) {
  require is_sequence(history.chains, sequence), replays_to(view, plant, history, sequence)
  require 0 <= at < sequence.size, replays_to(before, plant, history, sequence[..at])
  require not is_job(history, sequence[at]), not view.set_aside.has(sequence[at])
  require names(history, sequence[at], side.terminal)
  require plant.roles.get(side.terminal) == :pair, before.wiring.is_bare(side.terminal)
  require every later in at..sequence.size { not sees(view, history, sequence[later], side) }

  claim not tracing.spares(plant, view).has(side.terminal)
  claim tracing.to_inspect(plant, view).has(side.terminal)
  claim every line in tracing.lines(plant, view) {
    if line.route.has(side.terminal) { line.is_uncertain }
  }

  unseen_so_far(view, plant, history, sequence, sequence.size, at, before, side)
}

// Whether `look` is an accepted observation of the side.
pub spec fn sees(view: View, history: History, look: Id, side: Side) -> Bool {
  not is_job(history, look) and touches(history, look, side) and not view.set_aside.has(look)
}

// Why inspections come to an end: no terminal needs two visits. `look` is an accepted observation
// that's true of the `real` wires, by somebody who had every set-aside record.
pub proof fn one_visit_is_enough(
  view: View,
  plant: Plant,
  real: Wiring,
  look: Record,
  observation: Observation,
  next: View,
) {
  require look.work == :observation(observation), identical(added(view, plant, look, none), next)
  require every side: Side {
    if observation.reports_on(side) { observation.found_on(side) == real.at(side) }
  }

  require every id, _ in view.set_aside { look.seen.has(id) }

  claim is_settled(next, real, observation.terminal)
  claim every terminal: Terminal {
    if is_settled(view, real, terminal) { is_settled(next, real, terminal) }
  }

  prove every side, causes in next.doubts { next.blames(side, causes[0].id) }
}

// Whether the terminal is undisputed, and the view has both of its sides right.
pub spec fn is_settled(view: View, real: Wiring, terminal: Terminal) -> Bool {
  every side: Side {
    if side.terminal == terminal {
      not view.doubts.has(side) and view.wiring.at(side) == real.at(side)
    }
  }
}
