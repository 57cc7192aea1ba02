import ./days { any_day }
import ./records { Record }
import ./samples { ann, bob, connect, cy, disconnect, district, found, merged, written }
import ./wiring { Step }

fn first_job(steps: List<Step>) -> Record { written(ann, [0, 0, 0], :job(steps)) }

test "a bare pair isn't a run, and nor is an open line" {
  job = first_job([disconnect(3, 8), connect(3, 6), connect(6, 5)])
  expect offered(district(), merged([job])) == []
}

test "a run is listed whole, from its end nearest the exchange" {
  job = first_job([disconnect(0, 3), connect(7, 3), connect(6, 5), disconnect(1, 4)])
  expect offered(district(), merged([job])) == [[4, 9], [6, 5], [7, 3, 8]]
}

test "a ring starts and ends at its first pair, and takes its place among the other runs" {
  job = first_job([
    disconnect(0, 3),
    disconnect(1, 4),
    disconnect(4, 9),
    connect(7, 6),
    connect(6, 4),
    connect(4, 7),
    connect(5, 10),
  ])
  expect offered(district(), merged([job])) == [[3, 8], [4, 7, 6, 4], [5, 10]]
}

test "a run or a ring isn't offered while any of its terminals is disputed" {
  run: Route = if each(false, true) { [5, 6, 7, 5] } else { [5, 6, 7, 10] }
  doubted = run[each(0..4)]
  view = merged([
    first_job(district().steps(:connect, run) + [disconnect(0, 3)]),
    written(bob, [1, 0, 0], found(2, doubted, none)),
    written(cy, [1, 0, 0], found(none, doubted, none)),
  ])
  expect offered(district(), view) == [[3, 8]]
}

test "clearing a run that's offered frees its pairs, and touches no real line" (seed: Int) {
  var day = any_day(seed, :careful, each(false, true))
  for run in offered(day.plant, day.crew.view(0).value) {
    var cleared = copy day.copper
    cleared.perform(day.plant.steps(:disconnect, run))
    for number in 0..3 { expect cleared.end_of(number) == day.copper.end_of(number) }
    for terminal in run {
      expect cleared.observe(terminal).from is none and cleared.observe(terminal).to is none
    }
  }
}
