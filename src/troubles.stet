// Compares where each line runs with where its number's orders say that it should.
import ./plant { Plant }
import ./tracing { Line }
import ./views { View }
import ./wiring { Terminal }

// `house` is the one that the number should reach.
pub type Trouble =
  | contested
  | unsure(house: Terminal)
  | cut_off(house: Terminal, stop: Terminal)
  | crossed(house: Terminal, reached: Terminal)
  | unordered(reached: Terminal)

pub fn trouble_on(plant: Plant, view: View, line: Line) -> Trouble? {
  number = line.route[0]
  if view.orders.is_contested(number) { return :contested }

  end = line.end()
  reaches_a_house = plant.roles[end] == :house
  match view.orders.house_of(number) {
    some(house) if line.is_uncertain => :unsure(house)
    some(house) if not reaches_a_house => :cut_off(house, end)
    some(house) if end != house => :crossed(house, end)
    none if reaches_a_house and not line.is_uncertain => :unordered(end)
    else => none
  }
}
