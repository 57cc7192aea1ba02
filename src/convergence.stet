// Why a view depends on the records alone, and not on how a node came by them.
part of merging

// Technicians who have the same records see the same thing, in whatever order those arrived.
pub proof fn same_records_same_view(
  plant: Plant,
  a: History,
  b: History,
  a_view: View,
  b_view: View,
) {
  require a.chains == b.chains, is_merge(a_view, plant, a), is_merge(b_view, plant, b)

  claim identical(a_view, b_view)

  // They have the same rivals and the same order, so they make the same calls of `View.add`.
  histories.same_records_same_rivals(a, b)
  prove every order: Order {
    every other: Order {
      if is_order(a.chains, order.ids) and is_order(b.chains, other.ids) {
        identical(replay(plant, a, order.ids), replay(plant, b, other.ids))
      }
    }
  } by {
    histories.has_one_order(a.chains, order.ids, other.ids)
    same_replay(plant, a, b, order.ids)
  }
}

pub proof fn merge_starts(plant: Plant, history: History) {
  claim is_merge_through(View.new(plant), plant, history, none)

  replay_is_merge(View.new(plant), plant, history, [], none)
}

// Adding the record that comes next takes a merge as far as that record.
pub proof fn merge_extends(view: View, plant: Plant, history: History, last: Id?, id: Id) {
  require is_merge_through(view, plant, history, last), is_next(history, id, last)

  claim if filed(history.chains, id) is some(record)
      and added(view, plant, record, history.rivals.get(id)) is some(next) {
    is_merge_through(next, plant, history, id)
  }

  if filed(history.chains, id) is some(record)
      and added(view, plant, record, history.rivals.get(id)) is some(next) {
    prove every order: Order {
      if is_order_through(history.chains, order.ids, last)
          and replays_to(view, plant, history, order.ids) {
        is_merge_through(next, plant, history, id)
      }
    } by {
      replay_is_merge(next, plant, history, order.ids + [id], id)
    }
  }
}

pub spec fn is_next(history: History, id: Id, last: Id?) -> Bool {
  history.has(id) and is_after(history.chains, id, last) and every other: Id {
    if history.has(other) and is_after(history.chains, other, last) {
      not ranks_below(history.chains, other, id)
    }
  }
}

pub proof fn merge_ends(view: View, plant: Plant, history: History, last: Id?) {
  require is_merge_through(view, plant, history, last)
  require every id: Id {
    if history.has(id) { not is_after(history.chains, id, last) }
  }

  claim is_merge(view, plant, history)
}

// What was merged ahead of the first change to a history needn't be merged again.
pub proof fn merge_stands(
  view: View,
  plant: Plant,
  earlier: History,
  later: History,
  last: Id?,
  first: Id,
) {
  require is_merge_through(view, plant, earlier, last)
  require histories.agree_before(earlier, later, first), is_after(later.chains, first, last)

  claim is_merge_through(view, plant, later, last)

  prove every order: Order {
    if is_order_through(earlier.chains, order.ids, last)
        and replays_to(view, plant, earlier, order.ids) {
      is_merge_through(view, plant, later, last)
    }
  } by {
    same_replay(plant, earlier, later, order.ids)
    replay_is_merge(view, plant, later, order.ids, last)
  }
}

proof fn replay_is_merge(view: View, plant: Plant, history: History, ids: [Id], last: Id?) {
  require is_order_through(history.chains, ids, last), replays_to(view, plant, history, ids)

  claim is_merge_through(view, plant, history, last)
}

proof fn same_replay(plant: Plant, a: History, b: History, order: [Id]) {
  require every id in order {
    filed(a.chains, id) == filed(b.chains, id) and a.rivals.get(id) == b.rivals.get(id)
  }

  claim identical(replay(plant, a, order), replay(plant, b, order))

  if order.size > 0 { same_replay(plant, a, b, order[..order.size - 1]) }
}
