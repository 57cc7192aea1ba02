// The terminals of a district, and how they were wired and ordered before anybody recorded any
// work. Every technician starts with the same plant.
import ./naming { Names }
import ./orders { OrderBook }
import ./records { ServiceOrder, Version }
import ./wiring { Connection, Step, Terminal, Wiring }

// A line starts at the exchange, passes through pairs in cabinets, and ends at a house.
pub type Role = exchange | pair | house

pub type PlantError =
  | named_twice(Text)
  | unknown(Text)
  | joined_to_itself(Text)
  | past_a_house(Text)
  | into_the_exchange(Text)
  | side_in_use(from: Text, to: Text)
  | not_a_number(Text)
  | not_a_house(Text)
  | serves_twice(number: Text, house: Text)
  | served_twice(house: Text, by: Text)

pub PlantError is Shown {
  fn text(self) -> Text {
    match self {
      :named_twice(name) => "there's already a terminal named {name}"
      :unknown(name) => "there's no terminal named {name}"
      :joined_to_itself(name) => "{name} can't be joined to itself"
      :past_a_house(name) => "{name} is a house, so a line can't go on from it"
      :into_the_exchange(name) => "{name} is at the exchange, so a line can't lead to it"
      :side_in_use(from, to) => "{from} can't be wired to {to}, as one of those sides is in use"
      :not_a_number(name) => "{name} isn't a number at the exchange"
      :not_a_house(name) => "{name} isn't a house"
      :serves_twice(number, house) => "{number} already serves {house}"
      :served_twice(house, by) => "{house} is already served by {by}"
    }
  }
}

pub type Plant {
  pub readonly roles: List<Role> = [],
  pub readonly wiring: Wiring = Wiring.new(),
  // This is frozen so that each merge can start from it without a copy.
  pub readonly orders: Frozen<OrderBook> = Frozen.of(OrderBook.new()),
  names: Names = Names.new(),
}
  // The orders that everybody starts with aren't records.
  claim every number: Terminal {
    every order in @orders.standing(number) { order.id is none }
  }

pub fn Plant.new() -> Plant { Plant {} }

pub fn Plant.add(edit self, name: Str, role: Role) -> ignorable Terminal {
  terminal = @names.add(name) else fail PlantError.named_twice(name)
  @roles.push(role)
  terminal
}

pub fn Plant.terminals(self) -> List<Terminal> {
  claim every terminal: Terminal { result.has(terminal) == (terminal < @roles.size) }

  List.filled_by(@roles.size, at => at)
}

pub fn Plant.name(self, terminal: Terminal) -> Str { @names.listed[terminal] }

pub fn Plant.find(self, name: Str) -> Terminal {
  @names.find(name) else fail PlantError.unknown(name)
}

// Returns the connection between two terminals, if a line could run that way.
pub fn Plant.connection(self, from: Terminal, to: Terminal) -> Connection {
  if from == to { fail PlantError.joined_to_itself(@name(from)) }
  if @roles[from] == :house { fail PlantError.past_a_house(@name(from)) }
  if @roles[to] == :exchange { fail PlantError.into_the_exchange(@name(to)) }
  Connection { from, to }
}

// Returns a step for each terminal of a route and the next one.
pub fn Plant.steps(self, action: wiring.Action, route: [Terminal]) -> List<Step> {
  var steps = List<Step>()
  for at in 1..route.size {
    steps.push(Step { action, connection: @connection(route[at - 1], route[at]) })
  }

  steps
}

// Adds a route to the wiring that everybody starts with.
pub fn Plant.wire(edit self, route: [Terminal]) {
  if @wiring.apply(@steps(:connect, route)) is some(Step { connection, .. }) {
    fail PlantError.side_in_use(@name(connection.from), @name(connection.to))
  }
}

// Returns an order, if its terminals are a number and a house.
pub fn Plant.order(self, number: Terminal, house: Terminal?) -> ServiceOrder {
  if @roles[number] != :exchange { fail PlantError.not_a_number(@name(number)) }
  if house is some(end) and @roles[end] != :house { fail PlantError.not_a_house(@name(end)) }
  ServiceOrder { number, house }
}

// Adds an order that everybody starts with.
pub fn Plant.serve(edit self, number: Terminal, house: Terminal) {
  order = @order(number, house)
  if @orders.house_of(number) is some(other) {
    fail PlantError.serves_twice(@name(number), @name(other))
  }

  if @orders.competitor(number, house) is some(other) {
    fail PlantError.served_twice(@name(house), @name(other))
  }

  @orders.edit_value(book => book.add(order, none, Version { counts: [] }))
}
