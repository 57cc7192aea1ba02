import ./history { History }
import ./samples { ann, written }
import ./merging

fn untouched(town: Town) -> View { merging.merge(town.plant, History.new(1)) }

test "a town has the lines that were asked for, and two in three are wired" {
  town = Town.new(8)
  routes = tracing.lines(town.plant, untouched(town)).map(line => line.route)
  expect routes.map(route => route.size) == [4, 4, 1, 4, 4, 1, 4, 4]
  expect routes[7].map(terminal => town.plant.name(terminal))
    == ["555-0008", "main2/2", "street2/2", "house8"]
}

test "a lone technician installs, removes, moves and swaps, and every job fits" {
  town = Town.new(8)
  var view = untouched(town), rng = random.new(1), shapes = Set<(Action, Int)>()
  for done in 0..200 {
    :job(steps) = town.pick_task(view, edit rng) else continue
    shapes.add((steps[0].action, steps.size))
    view.add(town.plant, written(ann, [done], :job(steps)), none)
  }

  expect view.set_aside.is_empty()
  expect shapes
    == Set.of([(Action.connect, 3), (:disconnect, 3), (:disconnect, 4), (:disconnect, 8)])
}
