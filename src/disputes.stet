// The inductions behind merging's rules about disputes. In each, `view` is the merge of the first
// `count` records of `sequence`, or of them all if there's no count.
part of merging

proof fn unmerged_leaves_no_mark(
  view: View,
  plant: Plant,
  history: History,
  sequence: [Id],
  id: Id,
) {
  require replays_to(view, plant, history, sequence), not sequence.has(id)

  claim not view.set_aside.has(id) and every side: Side { not view.blames(side, id) }

  if sequence.size > 0 and replay(plant, history, sequence[..sequence.size - 1]) is some(before) {
    unmerged_leaves_no_mark(before, plant, history, sequence[..sequence.size - 1], id)
  }
}

// Later records never change whether or why one was set aside, or add to what it's blamed for.
proof fn verdict_stands(
  view: View,
  plant: Plant,
  history: History,
  sequence: [Id],
  count: Int,
  at: Int,
) {
  require is_sequence(history.chains, sequence), 0 <= at < count <= sequence.size
  require replays_to(view, plant, history, sequence[..count])

  claim replay(plant, history, sequence[..at + 1]) is some(then)
    and view.set_aside.get(sequence[at]) == then.set_aside.get(sequence[at])
    and every side: Side {
      if view.blames(side, sequence[at]) { then.blames(side, sequence[at]) }
    }

  if count > at + 1 and replay(plant, history, sequence[..count - 1]) is some(before) {
    verdict_stands(before, plant, history, sequence, count - 1, at)
  }
}

proof fn verdicts_stand(
  view: View,
  plant: Plant,
  history: History,
  sequence: [Id],
  count: Int,
  last: View,
) {
  require is_sequence(history.chains, sequence), 0 <= count <= sequence.size
  require replays_to(view, plant, history, sequence[..count]),
    replays_to(last, plant, history, sequence)

  claim every id in sequence[..count] { view.set_aside.has(id) == last.set_aside.has(id) }

  prove every at in 0..count {
    view.set_aside.has(sequence[at]) == last.set_aside.has(sequence[at])
  } by {
    verdict_stands(view, plant, history, sequence, count, at)
    verdict_stands(last, plant, history, sequence, sequence.size, at)
  }
}

proof fn rivals_are_set_aside(view: View, plant: Plant, history: History, sequence: [Id]) {
  require replays_to(view, plant, history, sequence)

  claim every id in sequence {
    if history.rivals.has(id) { view.set_aside.has(id) }
  }

  if sequence.size > 0 and replay(plant, history, sequence[..sequence.size - 1]) is some(before) {
    rivals_are_set_aside(before, plant, history, sequence[..sequence.size - 1])
  }
}

proof fn doubt_so_far(
  view: View,
  plant: Plant,
  history: History,
  sequence: [Id],
  count: Int,
  id: Id,
  side: Side,
) {
  require is_sequence(history.chains, sequence), 0 <= count <= sequence.size
  require replays_to(view, plant, history, sequence[..count]), view.set_aside.has(id)

  claim view.blames(side, id)
    == (touches(history, id, side)
      and not any ruling in sequence[..count] { rules_on(view, history, ruling, id, side) })

  if count > 0 and replay(plant, history, sequence[..count - 1]) is some(before) {
    if sequence[count - 1] == id {
      unmerged_leaves_no_mark(before, plant, history, sequence[..count - 1], id)
      prove every ruling in sequence[..count] { not had(history.chains, ruling, id) }
    } else {
      doubt_so_far(before, plant, history, sequence, count - 1, id, side)
      prove every ruling in sequence[..count - 1] {
        rules_on(view, history, ruling, id, side) == rules_on(before, history, ruling, id, side)
      }

      prove view.blames(side, id)
        == (before.blames(side, id) and not rules_on(view, history, sequence[count - 1], id, side))
    }
  }
}

proof fn accepted_job_had_a_ruling(
  view: View,
  plant: Plant,
  history: History,
  sequence: [Id],
  id: Id,
  side: Side,
  job: Id,
) {
  require is_sequence(history.chains, sequence), replays_to(view, plant, history, sequence)
  require view.set_aside.has(id), touches(history, id, side), not view.set_aside.has(job)
  require is_job(history, job), had(history.chains, job, id), names(history, job, side.terminal)

  claim any ruling: Id {
    rules_on(view, history, ruling, id, side) and had(history.chains, job, ruling)
  }

  prove sequence.has(job) and sequence.has(id)

  if sequence.find(job) is some(at) {
    verdict_stands(view, plant, history, sequence, sequence.size, at)
    if replay(plant, history, sequence[..at]) is some(before) {
      // The doubt was gone when the job's turn came, so a ruling came ahead of it.
      prove sequence[..at].has(id)
      verdicts_stand(before, plant, history, sequence, at, view)
      prove not before.blames(side, id)
      doubt_so_far(before, plant, history, sequence, at, id, side)

      // If the job's author hadn't had that ruling, the two would clash.
      prove not history.rivals.has(job)
      prove every ruling in sequence[..at] {
        if rules_on(before, history, ruling, id, side) {
          rules_on(view, history, ruling, id, side) and had(history.chains, job, ruling)
        }
      } by {
        sharing_a_terminal(history, job, ruling, side.terminal)
      }
    }
  }
}

proof fn sharing_a_terminal(history: History, job: Id, other: Id, terminal: Terminal) {
  require is_job(history, job),
    names(history, job, terminal),
    names(history, other, terminal),
    job != other

  claim had(history.chains, job, other)
    or had(history.chains, other, job)
    or (clash(history.chains, job, other) and clash(history.chains, other, job))
}

proof fn unseen_so_far(
  view: View,
  plant: Plant,
  history: History,
  sequence: [Id],
  count: Int,
  at: Int,
  before: View,
  side: Side,
) {
  require is_sequence(history.chains, sequence), 0 <= at < count <= sequence.size
  require replays_to(view, plant, history, sequence[..count])
  require replays_to(before, plant, history, sequence[..at])
  require not is_job(history, sequence[at]), not view.set_aside.has(sequence[at])
  require names(history, sequence[at], side.terminal)
  require plant.roles.get(side.terminal) == :pair, before.wiring.is_bare(side.terminal)
  require every later in at..count { not sees(view, history, sequence[later], side) }

  claim view.doubts.has(side)

  if count > at + 1 and replay(plant, history, sequence[..count - 1]) is some(previous) {
    unseen_so_far(previous, plant, history, sequence, count - 1, at, before, side)
    prove if previous.doubts.get(side) is some(causes) { previous.blames(side, causes[0].id) }
    prove if previous.doubts.get(side) is some(causes) { view.blames(side, causes[0].id) }
  } else if filed(history.chains, sequence[at]) is some(record) {
    prove record.work is :observation(observation)
      and leaves_unseen(observation, plant, before.wiring, side)
      and view.follows_ruling(before, plant, observation, record.seen, sequence[at])
    prove if before.doubts.get(side) is some(causes) { before.blames(side, causes[0].id) }
    prove if before.doubts.get(side) is some(causes) {
      view.blames(side, causes[0].id)
    } else {
      view.blames(side, sequence[at])
    }
  }
}
