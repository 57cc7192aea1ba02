// Makes up a district, and picks the work that a technician would do there, going only by what
// their own device shows.
import random { Rng }
import ./plant { Plant }
import ./records { ServiceOrder }
import ./tracing
import ./troubles
import ./views { View }
import ./wiring { Action, Step, Terminal }

const lines_per_area = 6
const extra_pairs = 2

// The chance that a visit to a line brings a new order, when it didn't need one.
const move_chance = 0.1

// A few houses, whose lines pass through a main cabinet and then a street cabinet.
data Area { numbers: List<Terminal>, cabinets: [List<Terminal>; 2], houses: List<Terminal> }

pub type Town { pub readonly plant: Plant, areas: List<Area>, has_orders: Bool }

pub type LineCount = u32 where it >= 1, "has to be at least 1"

// Every third line is still to be installed. If the town has orders, the others start out served.
pub fn Town.new(lines: LineCount, has_orders: Bool = false) -> Town {
  var plant = Plant.new(), areas = List<Area>()
  for first in 0..Int(lines) by lines_per_area {
    count = min(lines - first, lines_per_area)
    area = add_area(edit plant, areas.size + 1, first, count, has_orders) catch e {
      panic("a new area is valid: {e}")
    }

    areas.push(area)
  }

  Town { plant, areas, has_orders }
}

fn add_area(edit plant: Plant, area: Int, first: Int, count: Size, has_orders: Bool) -> Area {
  numbers = List.filled_by(count, at => plant.add("555-{(first + at + 1).zero_pad(4)}", :exchange))
  main = List.filled_by(count + extra_pairs, at => plant.add("main{area}/{at + 1}", :pair))
  street = List.filled_by(count + extra_pairs, at => plant.add("street{area}/{at + 1}", :pair))
  houses = List.filled_by(count, at => plant.add("house{first + at + 1}", :house))
  for at in 0..count {
    if at % 3 == 2 { continue }
    plant.wire([numbers[at], main[at], street[at], houses[at]])
    if has_orders { plant.serve(numbers[at], houses[at]) }
  }

  Area { numbers, cabinets: [main, street], houses }
}

pub type Task = job(List<Step>) | inspect(Terminal) | order(ServiceOrder)

pub fn Town.pick_task(self, view: View, edit rng: Rng) -> Task {
  if not view.doubts.is_empty() and rng.chance(0.5) {
    return :inspect(view.doubts.key_at(rng.below(view.doubts.size)).terminal)
  }

  area = @areas[rng.below(@areas.size)]
  number = area.numbers[rng.below(area.numbers.size)]
  route = tracing.trace(view, number).route
  if route.first_where(terminal => view.is_disputed(terminal)) is some(disputed) {
    return :inspect(disputed)
  }

  planner = Planner { plant: @plant, view, area, has_orders: @has_orders }
  if @has_orders and (planner.needs_an_order(route) or rng.chance(move_chance)) {
    return :order(planner.new_order(number))
  }

  steps = planner.work_on(route, edit rng) else planner.tidy_up() else return :inspect(number)

  // A working line's order has to be ended before the line can be removed.
  if troubles.first_cut(view, steps) is some(cut) {
    return :order(ServiceOrder { number: cut.number, house: none })
  }

  :job(steps)
}

data Planner { plant: read Plant, view: read View, area: read Area, has_orders: Bool }

fn Planner.needs_an_order(self, route: [Terminal]) -> Bool {
  number = route[0]
  @view.orders.is_contested(number) or (route.size == 1 and @view.orders.house_of(number) is none)
}

// Everybody takes the first house that's waiting, which is how one comes to be ordered twice.
fn Planner.new_order(self, number: Terminal) -> ServiceOrder {
  current = @view.orders.house_of(number)
  house = @area.houses.first_where(
    house => house != current and @view.orders.competitor(number, house) is none
  )
  ServiceOrder { number, house }
}

fn Planner.work_on(self, route: [Terminal], edit rng: Rng) -> List<Step>? {
  if route.size == 1 { return @install(route[0]) }
  if not @is_complete(route) or @goes_astray(route) { return @steps(:disconnect, route) }

  cabinet = rng.below(2)
  match rng.below(6) {
    0 => @steps(:disconnect, route)
    1 | 2 => @swap_pairs(route, cabinet, edit rng)
    else => @move_to_spare(route, cabinet)
  }
}

fn Planner.is_complete(self, route: [Terminal]) -> Bool {
  route.size == 4 and @area.houses.has(route[3])
}

fn Planner.goes_astray(self, route: [Terminal]) -> Bool {
  @has_orders and @view.orders.house_of(route[0]) != route.last()
}

// Everybody takes the first spare on the list, which is how a pair comes to be claimed twice.
fn Planner.first_spare(self, cabinet: Size) -> Terminal? {
  @area.cabinets[cabinet].first_where(pair => tracing.is_spare(@plant, @view, pair))
}

fn Planner.install(self, number: Terminal) -> List<Step>? {
  house = @view.orders.house_of(number) else @area.houses[try @area.numbers.find(number)]
  if @view.is_disputed(house) or not @view.wiring.is_bare(house) { return none }
  @steps(:connect, [number, try @first_spare(0), try @first_spare(1), house])
}

fn Planner.move_to_spare(self, route: [Terminal], cabinet: Size) -> List<Step>? {
  @take_off(route, cabinet) + @put_on(route, cabinet, try @first_spare(cabinet))
}

fn Planner.swap_pairs(self, route: [Terminal], cabinet: Size, edit rng: Rng) -> List<Step>? {
  other = tracing.trace(@view, try rng.choice(@area.numbers))
  if other.route == route or other.is_uncertain or not @is_complete(other.route) { return none }

  @take_off(route, cabinet)
    + @take_off(other.route, cabinet)
    + @put_on(route, cabinet, other.route[cabinet + 1])
    + @put_on(other.route, cabinet, route[cabinet + 1])
}

// The steps that take a complete line off its pair in one cabinet.
fn Planner.take_off(self, route: [Terminal], cabinet: Size) -> List<Step> {
  @steps(:disconnect, route[cabinet..cabinet + 3])
}

fn Planner.put_on(self, route: [Terminal], cabinet: Size, pair: Terminal) -> List<Step> {
  @steps(:connect, [route[cabinet], pair, route[cabinet + 2]])
}

// Recovers a stretch of wire that a clash left with no way to the exchange.
fn Planner.tidy_up(self) -> List<Step>? {
  for pair in @area.cabinets[0] + @area.cabinets[1] {
    if @view.wiring.previous(pair) is not none { continue }
    stub = tracing.trace(@view, pair)
    if stub.route.size > 1 and not stub.is_uncertain { return @steps(:disconnect, stub.route) }
  }

  none
}

fn Planner.steps(self, action: Action, route: [Terminal]) -> List<Step> {
  @plant.steps(action, route) catch e { panic("a planned route runs toward a house: {e}") }
}
