// Why a view depends on the records alone, and not on how a node came by them.
part of merging

// Technicians who have the same records see the same thing, in whatever order those arrived.
pub proof fn same_records_same_view(
  start: Wiring,
  a: History,
  b: History,
  a_view: View,
  b_view: View,
) {
  require a.chains == b.chains, is_merge(a_view, start, a), is_merge(b_view, start, b)

  claim identical(a_view, b_view)

  // They have the same rivals and the same order, so they make the same calls of `View.add`.
  histories.same_records_same_rivals(a, b)
  prove every order: Order {
    every other: Order {
      if is_order(a.chains, order.ids) and is_order(b.chains, other.ids) {
        identical(replay(start, a, order.ids), replay(start, b, other.ids))
      }
    }
  } by {
    histories.has_one_order(a.chains, order.ids, other.ids)
    same_replay(start, a, b, order.ids)
  }
}

// A record that knows of all the others clashes with none, and comes last in the merge.
pub proof fn merge_extends(
  start: Wiring,
  before: History,
  after: History,
  view: View,
  record: Record,
) {
  require is_merge(view, start, before), is_version_of(before.chains, record.seen)
  require every id: Id {
    filed(after.chains, id) == if id == record.id() { record } else { filed(before.chains, id) }
  }

  claim if added(view, record, none) is some(next) { is_merge(next, start, after) }

  last = record.id()
  prove filed(after.chains, last) == record and filed(before.chains, last) is none
  prove every a: Id {
    every b: Id { clash(after.chains, a, b) == clash(before.chains, a, b) }
  }

  prove after.rivals.get(last) is none
  prove every id: Id {
    if before.has(id) { ranks_below(after.chains, id, last) }
  } by {
    histories.knowing_all_is_deepest(before, record.seen, id)
  }

  if added(view, record, none) is some(next) {
    prove every order: Order {
      if is_order(before.chains, order.ids) and replays_to(view, start, before, order.ids) {
        is_merge(next, start, after)
      }
    } by {
      same_replay(start, before, after, order.ids)
      replay_is_merge(next, start, after, order.ids + [last])
    }
  }
}

proof fn replay_is_merge(view: View, start: Wiring, history: History, ids: [Id]) {
  require is_order(history.chains, ids), replays_to(view, start, history, ids)

  claim is_merge(view, start, history)
}

proof fn same_replay(start: Wiring, a: History, b: History, order: [Id]) {
  require every id in order {
    filed(a.chains, id) == filed(b.chains, id) and a.rivals.get(id) == b.rivals.get(id)
  }

  claim identical(replay(start, a, order), replay(start, b, order))

  if order.size > 0 { same_replay(start, a, b, order[..order.size - 1]) }
}
