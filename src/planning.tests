import ./history { History }
import ./samples { ann, written }
import ./merging

fn untouched(town: Town) -> View { merging.plain_merge(town.plant, History.new(1)) }

test "a town has the lines that were asked for, and two in three are wired" {
  town = Town.new(8)
  routes = tracing.lines(town.plant, untouched(town)).map(line => line.route)
  expect routes.map(route => route.size) == [4, 4, 1, 4, 4, 1, 4, 4]
  expect routes[7].map(terminal => town.plant.name(terminal))
    == ["555-0008", "main2/2", "street2/2", "house8"]
}

test "a lone technician installs, removes, moves and swaps, and every job fits" {
  town = Town.new(8)
  var view = untouched(town), rng = random.new(1), shapes = Set<(Action, Int)>()
  for done in 0..200 {
    :job(steps) = town.pick_task(view, edit rng) else continue
    shapes.add((steps[0].action, steps.size))
    view.add(town.plant, written(ann, [done], :job(steps)), none)
  }

  expect view.set_aside.is_empty()
  expect shapes
    == Set.of([(Action.connect, 3), (:disconnect, 3), (:disconnect, 4), (:disconnect, 8)])
}

test "with orders, the wired lines start out served, and a lone technician keeps them working" {
  town = Town.new(8, true)
  var view = untouched(town), rng = random.new(1), moves = 0, ends = 0, installs = 0
  for line in tracing.lines(town.plant, view) {
    expect view.orders.house_of(line.route[0]) == line.route.get(3)
  }

  for done in 0..300 {
    match town.pick_task(view, edit rng) {
      :inspect(_) => {}
      :order(order) => {
        if order.house is some(house) {
          expect view.orders.competitor(order.number, house) is none
          moves += 1
        } else {
          ends += 1
        }

        view.add(town.plant, written(ann, [done], :order(order)), none)
      }
      :job(steps) => {
        expect troubles.first_cut(view, steps) is none
        if steps[0].action == :connect {
          expect view.orders.house_of(steps[0].connection.from) == steps[2].connection.to
          installs += 1
        }

        view.add(town.plant, written(ann, [done], :job(steps)), none)
      }
    }
  }

  expect moves > 0 and ends > 0 and installs > 0
}
