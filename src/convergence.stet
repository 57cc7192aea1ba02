// Why a view depends on the records alone, and not on how a node came by them.
part of merging

// Technicians who have the same records see the same thing, however those arrived.
pub proof fn same_records_same_view(
  plant: Plant,
  a: History,
  b: History,
  a_view: View,
  b_view: View,
) {
  require a.chains == b.chains, is_merge(a_view, plant, a), is_merge(b_view, plant, b)

  claim identical(a_view, b_view)

  // They have the same rivals and the same sequence, so they make the same calls of `View.add`.
  histories.same_records_same_rivals(a, b)
  prove every sequence: Sequence {
    every other: Sequence {
      if is_sequence(a.chains, sequence.ids) and is_sequence(b.chains, other.ids) {
        identical(replay(plant, a, sequence.ids), replay(plant, b, other.ids))
      }
    }
  } by {
    histories.has_one_sequence(a.chains, sequence.ids, other.ids)
    same_replay(plant, a, b, sequence.ids)
  }
}

pub proof fn merge_starts(plant: Plant, history: History) {
  claim is_merge_through(View.new(plant), plant, history, none)

  replay_is_merge(View.new(plant), plant, history, [], none)
}

// Adding the record that comes next takes a merge as far as that record.
pub proof fn merge_extends(view: View, plant: Plant, history: History, last: Id?, id: Id) {
  require is_merge_through(view, plant, history, last), is_next(history, id, last)

  claim if filed(history.chains, id) is some(record)
      and added(view, plant, record, history.rivals.get(id)) is some(next) {
    is_merge_through(next, plant, history, id)
  }

  if filed(history.chains, id) is some(record)
      and added(view, plant, record, history.rivals.get(id)) is some(next) {
    prove every sequence: Sequence {
      if is_sequence_through(history.chains, sequence.ids, last)
          and replays_to(view, plant, history, sequence.ids) {
        is_merge_through(next, plant, history, id)
      }
    } by {
      replay_is_merge(next, plant, history, sequence.ids + [id], id)
    }
  }
}

pub spec fn is_next(history: History, id: Id, last: Id?) -> Bool {
  history.has(id) and is_after(history.chains, id, last) and every other: Id {
    if history.has(other) and is_after(history.chains, other, last) {
      not ranks_below(history.chains, other, id)
    }
  }
}

pub proof fn merge_ends(view: View, plant: Plant, history: History, last: Id?) {
  require is_merge_through(view, plant, history, last)
  require every id: Id {
    if history.has(id) { not is_after(history.chains, id, last) }
  }

  claim is_merge(view, plant, history)
}

// What was merged ahead of the first change to a history needn't be merged again.
pub proof fn merge_stands(
  view: View,
  plant: Plant,
  earlier: History,
  later: History,
  last: Id?,
  first: Id,
) {
  require is_merge_through(view, plant, earlier, last)
  require histories.agree_before(earlier, later, first), is_after(later.chains, first, last)

  claim is_merge_through(view, plant, later, last)

  prove every sequence: Sequence {
    if is_sequence_through(earlier.chains, sequence.ids, last)
        and replays_to(view, plant, earlier, sequence.ids) {
      is_merge_through(view, plant, later, last)
    }
  } by {
    same_replay(plant, earlier, later, sequence.ids)
    replay_is_merge(view, plant, later, sequence.ids, last)
  }
}

proof fn replay_is_merge(view: View, plant: Plant, history: History, ids: [Id], last: Id?) {
  require is_sequence_through(history.chains, ids, last), replays_to(view, plant, history, ids)

  claim is_merge_through(view, plant, history, last)
}

proof fn same_replay(plant: Plant, a: History, b: History, sequence: [Id]) {
  require every id in sequence {
    filed(a.chains, id) == filed(b.chains, id) and a.rivals.get(id) == b.rivals.get(id)
  }

  claim identical(replay(plant, a, sequence), replay(plant, b, sequence))

  if sequence.size > 0 { same_replay(plant, a, b, sequence[..sequence.size - 1]) }
}
