// The orders that stand, and so which house each number should reach.
import ./records { Id, ServiceOrder, Version }
import ./wiring { Terminal }

// One of a number's standing orders. It has no id if it's a `serves` line.
pub data Standing { id: Id?, house: Terminal? }

pub type OrderBook {
  // Each number's standing orders, in the order that they were added.
  by_number: Map<Terminal, List<Standing>> = Map(),
  // The numbers whose standing orders name each house.
  by_house: Map<Terminal, List<Terminal>> = Map(),
}

pub fn OrderBook.new() -> OrderBook { OrderBook {} }

pub fn OrderBook.is_empty(self) -> Bool { @by_number.is_empty() }

pub fn OrderBook.standing(self, number: Terminal) -> [Standing] { @by_number.get(number) else [] }

fn OrderBook.numbers_for(self, house: Terminal) -> [Terminal] { @by_house.get(house) else [] }

// Returns the first other number that has a standing order for the house.
pub fn OrderBook.competitor(self, number: Terminal, house: Terminal) -> Terminal? {
  @numbers_for(house).filter(other => other != number).min()
}

pub fn OrderBook.is_contested(self, number: Terminal) -> Bool {
  standing = @standing(number)
  first = standing.first() else return false
  standing.any(other => other.house != first.house)
    or (first.house is some(house) and @competitor(number, house) is not none)
}

// The house that a number should reach. Nobody wins a contest.
pub fn OrderBook.house_of(self, number: Terminal) -> Terminal? {
  if @is_contested(number) { return none }
  (try @standing(number).first()).house
}

// Adds an order in place of those for its number that its author had: the ones in `seen`, and any
// that everybody started with.
pub fn OrderBook.add(edit self, order: ServiceOrder, id: Id?, seen: Version) {
  number = order.number
  edit standing = @by_number.get_or_insert(number, [])
  for earlier in standing {
    if earlier.house is some(house) { @by_house[house].retain(other => other != number) }
  }

  standing.retain(earlier => earlier.id is some(earlier_id) and not seen.has(earlier_id))
  standing.push(Standing { id, house: order.house })
  for kept in standing {
    if kept.house is some(house) { @by_house.get_or_insert(house, []).push_unique(number) }
  }
}
