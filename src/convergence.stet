// Why a view depends on the records alone, and not on how a node came by them.
part of merging

// Technicians who have the same records see the same thing, in whatever order those arrived.
pub proof fn same_records_same_view(
  plant: Plant,
  a: History,
  b: History,
  a_view: View,
  b_view: View,
) {
  require a.chains == b.chains, is_merge(a_view, plant, a), is_merge(b_view, plant, b)

  claim identical(a_view, b_view)

  // They have the same rivals and the same order, so they make the same calls of `View.add`.
  histories.same_records_same_rivals(a, b)
  prove every order: Order {
    every other: Order {
      if is_order(a.chains, order.ids) and is_order(b.chains, other.ids) {
        identical(replay(plant, a, order.ids), replay(plant, b, other.ids))
      }
    }
  } by {
    histories.has_one_order(a.chains, order.ids, other.ids)
    same_replay(plant, a, b, order.ids)
  }
}

// A record that knows of all the others clashes with none, and comes last in the merge.
pub proof fn merge_extends(
  plant: Plant,
  before: History,
  after: History,
  view: View,
  record: Record,
) {
  require is_merge(view, plant, before), is_version_of(before.chains, record.seen)
  require every id: Id {
    filed(after.chains, id) == if id == record.id() { record } else { filed(before.chains, id) }
  }

  claim if added(view, plant, record, none) is some(next) { is_merge(next, plant, after) }

  last = record.id()
  prove filed(after.chains, last) == record and filed(before.chains, last) is none
  prove every a: Id {
    every b: Id { clash(after.chains, a, b) == clash(before.chains, a, b) }
  }

  prove after.rivals.get(last) is none
  prove every id: Id {
    if before.has(id) { ranks_below(after.chains, id, last) }
  } by {
    histories.knowing_all_is_deepest(before, record.seen, id)
  }

  if added(view, plant, record, none) is some(next) {
    prove every order: Order {
      if is_order(before.chains, order.ids) and replays_to(view, plant, before, order.ids) {
        is_merge(next, plant, after)
      }
    } by {
      same_replay(plant, before, after, order.ids)
      replay_is_merge(next, plant, after, order.ids + [last])
    }
  }
}

proof fn replay_is_merge(view: View, plant: Plant, history: History, ids: [Id]) {
  require is_order(history.chains, ids), replays_to(view, plant, history, ids)

  claim is_merge(view, plant, history)
}

proof fn same_replay(plant: Plant, a: History, b: History, order: [Id]) {
  require every id in order {
    filed(a.chains, id) == filed(b.chains, id) and a.rivals.get(id) == b.rivals.get(id)
  }

  claim identical(replay(plant, a, order), replay(plant, b, order))

  if order.size > 0 { same_replay(plant, a, b, order[..order.size - 1]) }
}
