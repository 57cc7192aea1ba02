// Short ways to write work and records in tests, and the district that they share.
import ./history { History }
import ./merging
import ./plant { Plant }
import ./records { Author, Id, Observation, Record, ServiceOrder, Version, Work }
import ./views { View }
import ./wiring { Connection, Step, Terminal, Wiring }

pub const ann: Author = 0
pub const bob: Author = 1
pub const cy: Author = 2

pub fn connect(from: Terminal, to: Terminal) -> Step {
  Step { action: :connect, connection: Connection { from, to } }
}

pub fn disconnect(from: Terminal, to: Terminal) -> Step {
  Step { action: :disconnect, connection: Connection { from, to } }
}

pub fn found(from: Terminal?, terminal: Terminal, to: Terminal?) -> Work {
  :observation(Observation { terminal, from, to })
}

pub fn ordered(number: Terminal, house: Terminal?) -> Work {
  :order(ServiceOrder { number, house })
}

pub fn written(author: Author, seen: [Size], work: Work) -> Record {
  Record { author, seen: Version { counts: seen }, work }
}

pub fn first_of(author: Author) -> Id { Id { author, index: 0 } }

pub fn wired(steps: [Step]) -> Wiring {
  var wiring = Wiring.new()
  expect wiring.apply(steps) is none
  wiring
}

pub fn history_of(records: [Record]) -> History {
  var history = History.new(3)
  for record in records { history.add(Frozen.of(record)) }
  history
}

// Terminals 0 to 2 are at the exchange, 3 to 7 are pairs, and 8 to 10 are houses. Two lines are
// wired: 0 > 3 > 8 and 1 > 4 > 9.
pub fn district() -> Plant {
  var plant = Plant.new()
  for name in ["0101", "0102", "0103"] { plant.add(name, :exchange) }
  for number in 1..=5 { plant.add("elm/{number}", :pair) }
  for name in ["mill", "forge", "inn"] { plant.add(name, :house) }
  plant.wire([0, 3, 8])
  plant.wire([1, 4, 9])
  plant
}

// The same, with 0 serving 8.
pub fn served_district() -> Plant {
  var plant = district()
  plant.serve(0, 8)
  plant
}

pub fn merged(records: [Record], plant: Plant = district()) -> View {
  merging.plain_merge(plant, history_of(records))
}
