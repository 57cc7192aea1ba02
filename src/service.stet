// The rules about orders that every merged view keeps.
part of merging

pub spec fn is_order_for(history: History, id: Id, number: Terminal) -> Bool {
  filed(history.chains, id) is some(record)
    and record.work is :order(order)
    and order.number == number
}

// Whether the entry is one of the number's orders: its `serves` line, or else a record.
pub spec fn was_ordered(plant: Plant, history: History, number: Terminal, entry: Standing) -> Bool {
  id = entry.id else return plant.orders.standing(number).has(entry)
  filed(history.chains, id) is some(record)
    and record.work is :order(order)
    and order.number == number
    and order.house == entry.house
}

// Whether `later` is an order for the number by somebody who had the entry. Everybody has the
// `serves` lines.
pub spec fn overrides(history: History, later: Id, number: Terminal, entry: Standing) -> Bool {
  is_order_for(history, later, number)
    and if entry.id is some(id) { had(history.chains, later, id) } else { true }
}

// An order stands until there's another for its number whose author had it, and no longer. So
// nobody overrides an order that they hadn't heard of.
pub proof fn stands_until_overridden(
  view: View,
  plant: Plant,
  history: History,
  number: Terminal,
  entry: Standing,
) {
  require is_merge(view, plant, history)

  claim view.orders.standing(number).has(entry)
    == (was_ordered(plant, history, number, entry)
      and not any later: Id { overrides(history, later, number, entry) })

  prove every sequence: Sequence {
    if is_sequence(history.chains, sequence.ids)
        and replays_to(view, plant, history, sequence.ids) {
      view.orders.standing(number).has(entry)
        == (was_ordered(plant, history, number, entry)
          and not any later: Id { overrides(history, later, number, entry) })
    }
  } by {
    standing_so_far(view, plant, history, sequence.ids, sequence.ids.size, number, entry)
  }
}

// `view` is the merge of the first `count` records of `sequence`.
proof fn standing_so_far(
  view: View,
  plant: Plant,
  history: History,
  sequence: [Id],
  count: Int,
  number: Terminal,
  entry: Standing,
) {
  require is_sequence(history.chains, sequence), 0 <= count <= sequence.size
  require replays_to(view, plant, history, sequence[..count])

  claim view.orders.standing(number).has(entry)
    == (was_ordered(plant, history, number, entry)
      and (if entry.id is some(id) { sequence[..count].has(id) } else { true })
      and not any later in sequence[..count] { overrides(history, later, number, entry) })

  if count > 0 and replay(plant, history, sequence[..count - 1]) is some(before) {
    last = sequence[count - 1]
    standing_so_far(before, plant, history, sequence, count - 1, number, entry)
    prove if is_order_for(history, last, number) { not history.rivals.has(last) }

    // An order can't have been overridden already when its turn comes.
    prove every earlier in sequence[..count] { not had(history.chains, earlier, last) }
    prove view.orders.standing(number).has(entry)
      == ((entry.id == last and was_ordered(plant, history, number, entry))
        or (before.orders.standing(number).has(entry)
          and not overrides(history, last, number, entry)))
  }
}

// An order never clashes, is never set aside, and leaves no side in doubt.
pub proof fn orders_are_accepted(
  view: View,
  plant: Plant,
  history: History,
  id: Id,
  number: Terminal,
) {
  require is_merge(view, plant, history), is_order_for(history, id, number)

  claim every other: Id { not clash(history.chains, id, other) }
  claim not view.set_aside.has(id) and every side: Side { not view.blames(side, id) }

  prove every sequence: Sequence {
    if replays_to(view, plant, history, sequence.ids) {
      not view.set_aside.has(id) and every side: Side { not view.blames(side, id) }
    }
  } by {
    order_leaves_no_mark(view, plant, history, sequence.ids, id, number)
  }
}

proof fn order_leaves_no_mark(
  view: View,
  plant: Plant,
  history: History,
  sequence: [Id],
  id: Id,
  number: Terminal,
) {
  require replays_to(view, plant, history, sequence),
    is_order_for(history, id, number),
    not history.rivals.has(id)

  claim not view.set_aside.has(id) and every side: Side { not view.blames(side, id) }

  if sequence.size > 0 and replay(plant, history, sequence[..sequence.size - 1]) is some(before) {
    order_leaves_no_mark(before, plant, history, sequence[..sequence.size - 1], id, number)
  }
}

// The harm that troubles are listed to prevent. If the undisputed terminals match the `real` wires,
// a number that has a house and no trouble really reaches it, and one that's called cut off or
// crossed really is.
pub proof fn troubles_are_real(
  view: View,
  plant: Plant,
  real: Wiring,
  line: Line,
  house: Terminal,
) {
  require tracing.lines(plant, view).has(line), view.orders.house_of(line.route[0]) == house
  require every terminal: Terminal {
    view.is_disputed(terminal) or is_settled(view, real, terminal)
  }

  claim match trouble_on(plant, view, line) {
    none => real.runs_to(line.route, house)
    some(:cut_off(_, stop)) => real.runs_to(line.route, stop) and plant.roles.get(stop) != :house
    some(:crossed(_, reached)) =>
      real.runs_to(line.route, reached) and plant.roles.get(reached) == :house and reached != house
    some(:unsure(_)) => any terminal in line.route { view.is_disputed(terminal) }
    some(:contested | :unordered(_)) => false
  }
}

// Technicians who have the same records see the same troubles.
pub proof fn same_records_same_troubles(
  plant: Plant,
  a: History,
  b: History,
  a_view: View,
  b_view: View,
) {
  require a.chains == b.chains, is_merge(a_view, plant, a), is_merge(b_view, plant, b)

  claim tracing.lines(plant, a_view) == tracing.lines(plant, b_view)
  claim every line in tracing.lines(plant, a_view) {
    trouble_on(plant, a_view, line) == trouble_on(plant, b_view, line)
  }

  same_records_same_view(plant, a, b, a_view, b_view)
}
