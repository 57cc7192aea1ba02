// The inductions behind merging's rules about disputes. In each, `view` is the merge of the first
// `count` records of `order`, or of them all if there's no count.
part of merging

proof fn unmerged_leaves_no_mark(view: View, plant: Plant, history: History, order: [Id], id: Id) {
  require replays_to(view, plant, history, order), not order.has(id)

  claim not view.set_aside.has(id) and every side: Side { not view.blames(side, id) }

  if order.size > 0 and replay(plant, history, order[..order.size - 1]) is some(before) {
    unmerged_leaves_no_mark(before, plant, history, order[..order.size - 1], id)
  }
}

// Later records never change whether or why one was set aside, or add to what it's blamed for.
proof fn verdict_stands(
  view: View,
  plant: Plant,
  history: History,
  order: [Id],
  count: Int,
  at: Int,
) {
  require is_order(history.chains, order), 0 <= at < count <= order.size
  require replays_to(view, plant, history, order[..count])

  claim replay(plant, history, order[..at + 1]) is some(then)
    and view.set_aside.get(order[at]) == then.set_aside.get(order[at])
    and every side: Side {
      if view.blames(side, order[at]) { then.blames(side, order[at]) }
    }

  if count > at + 1 and replay(plant, history, order[..count - 1]) is some(before) {
    verdict_stands(before, plant, history, order, count - 1, at)
  }
}

proof fn verdicts_stand(
  view: View,
  plant: Plant,
  history: History,
  order: [Id],
  count: Int,
  last: View,
) {
  require is_order(history.chains, order), 0 <= count <= order.size
  require replays_to(view, plant, history, order[..count]), replays_to(last, plant, history, order)

  claim every id in order[..count] { view.set_aside.has(id) == last.set_aside.has(id) }

  prove every at in 0..count {
    view.set_aside.has(order[at]) == last.set_aside.has(order[at])
  } by {
    verdict_stands(view, plant, history, order, count, at)
    verdict_stands(last, plant, history, order, order.size, at)
  }
}

proof fn rivals_are_set_aside(view: View, plant: Plant, history: History, order: [Id]) {
  require replays_to(view, plant, history, order)

  claim every id in order {
    if history.rivals.has(id) { view.set_aside.has(id) }
  }

  if order.size > 0 and replay(plant, history, order[..order.size - 1]) is some(before) {
    rivals_are_set_aside(before, plant, history, order[..order.size - 1])
  }
}

proof fn doubt_so_far(
  view: View,
  plant: Plant,
  history: History,
  order: [Id],
  count: Int,
  id: Id,
  side: Side,
) {
  require is_order(history.chains, order), 0 <= count <= order.size
  require replays_to(view, plant, history, order[..count]), view.set_aside.has(id)

  claim view.blames(side, id)
    == (touches(history, id, side)
      and not any ruling in order[..count] { rules_on(view, history, ruling, id, side) })

  if count > 0 and replay(plant, history, order[..count - 1]) is some(before) {
    if order[count - 1] == id {
      unmerged_leaves_no_mark(before, plant, history, order[..count - 1], id)
      prove every ruling in order[..count] { not had(history.chains, ruling, id) }
    } else {
      doubt_so_far(before, plant, history, order, count - 1, id, side)
      prove every ruling in order[..count - 1] {
        rules_on(view, history, ruling, id, side) == rules_on(before, history, ruling, id, side)
      }

      prove view.blames(side, id)
        == (before.blames(side, id) and not rules_on(view, history, order[count - 1], id, side))
    }
  }
}

proof fn accepted_job_had_a_ruling(
  view: View,
  plant: Plant,
  history: History,
  order: [Id],
  id: Id,
  side: Side,
  job: Id,
) {
  require is_order(history.chains, order), replays_to(view, plant, history, order)
  require view.set_aside.has(id), touches(history, id, side), not view.set_aside.has(job)
  require is_job(history, job), had(history.chains, job, id), names(history, job, side.terminal)

  claim any ruling: Id {
    rules_on(view, history, ruling, id, side) and had(history.chains, job, ruling)
  }

  prove order.has(job) and order.has(id)

  if order.find(job) is some(at) {
    verdict_stands(view, plant, history, order, order.size, at)
    if replay(plant, history, order[..at]) is some(before) {
      // The doubt was gone when the job's turn came, so a ruling came ahead of it.
      prove order[..at].has(id)
      verdicts_stand(before, plant, history, order, at, view)
      prove not before.blames(side, id)
      doubt_so_far(before, plant, history, order, at, id, side)

      // If the job's author hadn't had that ruling, the two would clash.
      prove not history.rivals.has(job)
      prove every ruling in order[..at] {
        if rules_on(before, history, ruling, id, side) {
          rules_on(view, history, ruling, id, side) and had(history.chains, job, ruling)
        }
      } by {
        sharing_a_terminal(history, job, ruling, side.terminal)
      }
    }
  }
}

proof fn sharing_a_terminal(history: History, job: Id, other: Id, terminal: Terminal) {
  require is_job(history, job),
    names(history, job, terminal),
    names(history, other, terminal),
    job != other

  claim had(history.chains, job, other)
    or had(history.chains, other, job)
    or (clash(history.chains, job, other) and clash(history.chains, other, job))
}

proof fn unseen_so_far(
  view: View,
  plant: Plant,
  history: History,
  order: [Id],
  count: Int,
  at: Int,
  before: View,
  side: Side,
) {
  require is_order(history.chains, order), 0 <= at < count <= order.size
  require replays_to(view, plant, history, order[..count])
  require replays_to(before, plant, history, order[..at])
  require not is_job(history, order[at]), not view.set_aside.has(order[at])
  require names(history, order[at], side.terminal)
  require plant.roles.get(side.terminal) == :pair, before.wiring.is_bare(side.terminal)
  require every later in at..count { not sees(view, history, order[later], side) }

  claim view.doubts.has(side)

  if count > at + 1 and replay(plant, history, order[..count - 1]) is some(previous) {
    unseen_so_far(previous, plant, history, order, count - 1, at, before, side)
  } else if filed(history.chains, order[at]) is some(record) {
    prove record.work is :observation(observation)
      and leaves_unseen(observation, plant, before.wiring, side)
      and view.follows_ruling(before, plant, observation, record.seen, order[at])
    prove if before.doubts.get(side) is some(causes) { before.blames(side, causes[0].id) }
    prove if before.doubts.get(side) is some(causes) {
      view.blames(side, causes[0].id)
    } else {
      view.blames(side, order[at])
    }
  }
}
