// The orders that stand, and so which house each number should reach.
import ./records { Id, ServiceOrder, Version }
import ./wiring { Terminal }

// One of a number's standing orders. It has no id if it's a `serves` line.
pub data Standing { id: Id?, house: Terminal? }

pub type OrderBook {
  // Each number's standing orders, in the merge's sequence.
  by_number: Map<Terminal, List<Standing>> = Map(),
  // The numbers whose standing orders name each house.
  by_house: Map<Terminal, List<Terminal>> = Map(),
}
  claim every number: Terminal {
    every house: Terminal {
      listed(@by_house, house).has(number) == has_order_for(listed(@by_number, number), house)
    }
  }

spec fn listed<T>(lists: Map<Terminal, List<T>>, key: Terminal) -> [T] { lists.get(key) else [] }

spec fn has_order_for(standing: [Standing], house: Terminal) -> Bool {
  any order in standing { order.house == house }
}

// Whether one of the number's standing orders names the house.
pub spec fn OrderBook.names(self, number: Terminal, house: Terminal) -> Bool {
  has_order_for(@standing(number), house)
}

pub fn OrderBook.new() -> OrderBook {
  claim every number: Terminal { result.standing(number).is_empty() }

  OrderBook {}
}

pub fn OrderBook.is_empty(self) -> Bool { @by_number.is_empty() }

pub fn OrderBook.standing(self, number: Terminal) -> [Standing] { @by_number.get(number) else [] }

fn OrderBook.numbers_for(self, house: Terminal) -> [Terminal] { @by_house.get(house) else [] }

// Returns the first other number that has a standing order for the house.
pub fn OrderBook.competitor(self, number: Terminal, house: Terminal) -> Terminal? {
  claim if result is some(first) { first != number and @names(first, house) }
  claim every other: Terminal {
    if other != number and @names(other, house) { result is some(first) and first <= other }
  }

  @numbers_for(house).filter(other => other != number).min()
}

pub fn OrderBook.is_contested(self, number: Terminal) -> Bool {
  claim result == any order in @standing(number) {
    (any other in @standing(number) { other.house != order.house })
      or (order.house is some(house)
        and any other: Terminal { other != number and @names(other, house) })
  }

  standing = @standing(number)
  first = standing.first() else return false
  standing.any(other => other.house != first.house)
    or (first.house is some(house) and @competitor(number, house) is not none)
}

// The house that a number should reach. Nobody wins a contest.
pub fn OrderBook.house_of(self, number: Terminal) -> Terminal? {
  claim every house: Terminal {
    (result == house) == (@names(number, house) and not @is_contested(number))
  }

  if @is_contested(number) { return none }
  (try @standing(number).first()).house
}

// No house belongs to two numbers.
pub proof fn one_number_per_house(book: OrderBook, a: Terminal, b: Terminal) {
  claim if book.house_of(a) is some(house) and book.house_of(b) == house { a == b }
}

// Adds an order in place of those for its number that its author had: the ones in `seen`, and any
// that everybody started with.
pub fn OrderBook.add(edit self, order: ServiceOrder, id: Id?, seen: Version) {
  claim @follows(old self, order, id, seen)

  number = order.number
  edit standing = @by_number.get_or_insert(number, [])
  unlist(edit @by_house, number, standing)
  standing.retain(earlier => earlier.id is some(earlier_id) and not seen.has(earlier_id))
  standing.push(Standing { id, house: order.house })
  enlist(edit @by_house, number, standing)
}

fn unlist(edit by_house: Map<Terminal, List<Terminal>>, number: Terminal, standing: [Standing]) {
  claim every other: Terminal {
    every house: Terminal {
      listed(by_house, house).has(other)
        == (listed(old by_house, house).has(other)
          and not (other == number and has_order_for(standing, house)))
    }
  }

  for order in standing {
    if order.house is some(house) { by_house[house].retain(other => other != number) }
  }
}

fn enlist(edit by_house: Map<Terminal, List<Terminal>>, number: Terminal, standing: [Standing]) {
  claim every other: Terminal {
    every house: Terminal {
      listed(by_house, house).has(other)
        == (listed(old by_house, house).has(other)
          or (other == number and has_order_for(standing, house)))
    }
  }

  for order in standing {
    if order.house is some(house) { by_house.get_or_insert(house, []).push_unique(number) }
  }
}

// Whether this is `before` with one more order, whose author had `seen`.
pub spec fn OrderBook.follows(
  self,
  before: OrderBook,
  order: ServiceOrder,
  id: Id?,
  seen: Version,
) -> Bool {
  every number: Terminal {
    every entry: Standing {
      @standing(number).has(entry)
        == if number == order.number {
          entry == Standing { id, house: order.house }
            or (before.standing(number).has(entry)
              and entry.id is some(earlier)
              and not seen.has(earlier))
        } else {
          before.standing(number).has(entry)
        }
    }
  }
}
