// Merges a whole history into a view, and states the rules that every such view keeps.
part convergence

import ./history as histories { History, clash, filed, is_order, is_version_of, ranks_below }
import ./records { Id, Record }
import ./views { View }
import ./wiring { Wiring }

pub fn merge(start: Wiring, history: History) -> View {
  claim is_merge(result, start, history)
  claim every a: Id {
    every b: Id {
      if clash(history.chains, a, b) { result.set_aside.has(a) }
    }
  }

  var view = View.new(start)
  order = history.in_order()
  for at, id in order {
    invariant replay(start, history, order[..at]) is some(so_far) and identical(so_far, view)
    invariant every done in order[..at] {
      if history.rivals.has(done) { view.set_aside.has(done) }
    }

    view.add(history.record(id), history.rivals.get(id))
  }

  proof replay_is_merge(view, start, history, order)
  view
}

// Whether the view is what comes of adding each of the history's records, in order of rank.
pub spec fn is_merge(view: View, start: Wiring, history: History) -> Bool {
  any order: Order {
    is_order(history.chains, order.ids) and replays_to(view, start, history, order.ids)
  }
}

pub spec data Order { ids: List<Id> }

pub spec fn replays_to(view: View, start: Wiring, history: History, order: [Id]) -> Bool {
  replay(start, history, order) is some(replayed) and identical(replayed, view)
}

pub spec fn replay(start: Wiring, history: History, order: [Id]) -> View? {
  id = order.last() else return View.new(start)
  before = try replay(start, history, order[..order.size - 1])
  added(before, try filed(history.chains, id), history.rivals.get(id))
}

// `View.add` in a form that claims can call. To a proof, it's none if that call wouldn't return.
pub fn added(view: View, record: Record, rival: Id?) -> View? {
  var next = view
  next.add(record, rival)
  next
}
