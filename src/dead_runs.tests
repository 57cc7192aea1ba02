import ./records { Record }
import ./samples { ann, bob, connect, cy, disconnect, district, found, history_of, written }
import ./merging
import ./wiring { Step }

fn offered_after(records: [Record]) -> List<Route> {
  offered(district(), merging.merge(district(), history_of(records)))
}

fn first_job(steps: List<Step>) -> Record { written(ann, [0, 0, 0], :job(steps)) }

test "a bare pair isn't a run, and nor is an open line" {
  expect offered_after([first_job([disconnect(3, 8), connect(3, 6), connect(6, 5)])]) == []
}

test "a run is listed whole, from its end nearest the exchange" {
  job = first_job([disconnect(0, 3), connect(7, 3), connect(6, 5), disconnect(1, 4)])
  expect offered_after([job]) == [[4, 9], [6, 5], [7, 3, 8]]
}

test "a ring starts and ends at its first pair, and takes its place among the other runs" {
  job = first_job([
    disconnect(0, 3),
    disconnect(1, 4),
    disconnect(4, 9),
    connect(7, 6),
    connect(6, 4),
    connect(4, 7),
    connect(5, 10),
  ])
  expect offered_after([job]) == [[3, 8], [4, 7, 6, 4], [5, 10]]
}

test "a run or a ring isn't offered while any of its terminals is disputed" {
  run: Route = if each(false, true) { [5, 6, 7, 5] } else { [5, 6, 7, 10] }
  doubted = run[each(0..4)]
  expect offered_after([
    first_job(district().steps(:connect, run) + [disconnect(0, 3)]),
    written(bob, [1, 0, 0], found(2, doubted, none)),
    written(cy, [1, 0, 0], found(none, doubted, none)),
  ]) == [[3, 8]]
}
