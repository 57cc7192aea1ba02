import ./days { Habits, any_day }
import ./samples { ann, bob, connect, cy, disconnect, district, found, merged, written }

fn certain(route: Route) -> Line { Line { route, is_uncertain: false } }

fn uncertain(route: Route) -> Line { Line { route, is_uncertain: true } }

test "lines are traced end to end, and bare pairs are spare" {
  view = merged([written(ann, [0, 0, 0], :job([connect(2, 5)]))])
  expect lines(district(), view) == [certain([0, 3, 8]), certain([1, 4, 9]), certain([2, 5])]
  expect spares(district(), view) == [6, 7]
  expect to_inspect(district(), view) == []
}

test "a pair that's claimed twice looks bare, but isn't spare" {
  view = merged([
    written(ann, [0, 0, 0], :job([disconnect(3, 8), connect(3, 5), connect(5, 8)])),
    written(bob, [0, 0, 0], :job([connect(2, 5), connect(5, 10)])),
  ])
  expect lines(district(), view) == [uncertain([0, 3, 8]), certain([1, 4, 9]), uncertain([2])]
  expect view.wiring.is_bare(5) and spares(district(), view) == [6, 7]
  expect to_inspect(district(), view) == [2, 3, 5, 8, 10]
}

test "a pair is spare again once it's seen to be bare" {
  view = merged([
    written(ann, [0, 0, 0], :job([connect(2, 5)])),
    written(bob, [0, 0, 0], :job([connect(5, 10)])),
    written(cy, [1, 1, 0], found(none, 5, none)),
  ])
  expect spares(district(), view) == [5, 6, 7]
  expect to_inspect(district(), view) == [2, 10]
}

test "pairs that are joined in a ring are on no line, and aren't spare" {
  view = merged([written(ann, [0, 0, 0], :job([connect(5, 6), connect(6, 5)]))])
  expect lines(district(), view) == [certain([0, 3, 8]), certain([1, 4, 9]), certain([2])]
  expect spares(district(), view) == [7]
}

test "certain lines and spare pairs are as the real wires have them" (seed: Int) {
  var day = any_day(seed, :careful, each(false, true))
  view = day.crew.view(0).value
  expect day.copper.find_mistake(view) is none
  for line in lines(day.plant, view) {
    if line.is_uncertain { continue }
    for at, terminal in line.route {
      expect day.copper.observe(terminal).to == line.route.get(at + 1)
    }
  }

  for terminal in spares(day.plant, view) {
    expect day.copper.observe(terminal).from is none and day.copper.observe(terminal).to is none
  }
}

test "a record puts in doubt just the lines that pass through a terminal which it disputes" (
  seed: Int,
) {
  var day = any_day(seed, each(Habits.all))
  view = day.crew.view(0).value
  lines = lines(day.plant, view)
  var expected = Map<Id, List<Terminal>>()
  for id in day.plant.terminals().flat_map(terminal => view.causes(terminal)) {
    affected = lines.filter(line => line.route.any(terminal => view.causes(terminal).has(id)))
    expected[id] = affected.map(line => line.route[0])
  }

  expect lines_in_doubt(view, lines) == expected
}
