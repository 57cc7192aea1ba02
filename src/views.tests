// These use the sample district, whose lines are 0 > 3 > 8 and 1 > 4 > 9. Pairs 5 to 7 are spare.
import ./samples {
  ann, bob, connect, cy, disconnect, district, first_of, found, merged, ordered, wired, written,
}

fn move(line: Terminal, from: Terminal, to: Terminal, house: Terminal) -> Work {
  :job([disconnect(line, from), disconnect(from, house), connect(line, to), connect(to, house)])
}

fn View.disputed(self) -> List<Terminal> {
  district().terminals().filter(terminal => @is_disputed(terminal))
}

// Both lines are moved onto pair 5.
fn rival_moves() -> List<Record> {
  [written(ann, [0, 0, 0], move(0, 3, 5, 8)), written(bob, [0, 0, 0], move(1, 4, 5, 9))]
}

test "swaps on different pairs are both accepted" {
  view =
    merged([written(ann, [0, 0, 0], move(0, 3, 5, 8)), written(bob, [0, 0, 0], move(1, 4, 6, 9))])
  expect view.wiring == wired([connect(0, 5), connect(5, 8), connect(1, 6), connect(6, 9)])
  expect view.set_aside.is_empty() and view.disputed() == []
}

test "two swaps that claim one pair are both set aside whole" {
  view = merged(rival_moves())
  expect view.wiring == district().wiring
  expect view.set_aside[first_of(ann)] == :clashes_with(first_of(bob))
  expect view.set_aside[first_of(bob)] == :clashes_with(first_of(ann))
  expect view.disputed() == [0, 1, 3, 4, 5, 8, 9]
  expect view.causes(3) == [first_of(ann)] and view.causes(5) == [first_of(ann), first_of(bob)]
}

test "jobs built on a clashing one are set aside in turn, and unrelated ones aren't" {
  view = merged(
    rival_moves() + [
      written(cy, [1, 0, 0], :job([connect(3, 6)])),
      written(cy, [1, 0, 1], :job([connect(6, 7)])),
      written(ann, [1, 0, 0], :job([connect(2, 10)])),
    ]
  )
  expect view.set_aside[first_of(cy)] == :depends_on(first_of(ann), 3)
  expect view.set_aside[Id { author: cy, index: 1 }] == :depends_on(first_of(cy), 6)
  expect view.set_aside.size == 4 and view.is_disputed(7)
  expect view.wiring
    == wired([connect(0, 3), connect(3, 8), connect(1, 4), connect(4, 9), connect(2, 10)])
}

test "a job that doesn't fit the wiring is set aside" {
  view = merged([written(ann, [0, 0, 0], :job([connect(5, 6), connect(6, 8)]))])
  expect view.set_aside[first_of(ann)] == :misfit(connect(6, 8))
  expect view.wiring == district().wiring and view.disputed() == [5, 6, 8]
}

test "a later observation rules on the sides that it saw, and on no others" {
  view = merged(rival_moves() + [written(cy, [1, 1, 0], found(1, 5, 9))])
  expect view.wiring == wired([connect(0, 3), connect(3, 8), connect(1, 5), connect(5, 9)])
  expect view.disputed() == [0, 3, 4, 8]
  expect view.set_aside.size == 2
}

test "a job that's built on a ruling is accepted" {
  view = merged(
    rival_moves()
      + [written(cy, [1, 1, 0], found(1, 5, 9)), written(cy, [1, 1, 1], move(1, 5, 6, 9))]
  )
  expect view.wiring == wired([connect(0, 3), connect(3, 8), connect(1, 6), connect(6, 9)])
}

test "an observation is no ruling if its author hadn't heard of one of the jobs" {
  view = merged(rival_moves() + [written(cy, [0, 1, 0], found(1, 5, 9))])
  expect view.set_aside[first_of(cy)] == :clashes_with(first_of(ann))
  expect view.wiring == district().wiring and view.is_disputed(5)
}

test "two inspectors settle a terminal if they agree, and not if they differ" {
  line = each(0, 1)
  view = merged(
    rival_moves()
      + [written(ann, [1, 1, 0], found(1, 5, 9)), written(cy, [1, 1, 0], found(line, 5, 9))]
  )
  expect view.is_disputed(5) == (line != 1)
}

test "a surprise on site puts the far end of the missing wire in doubt" {
  view = merged([written(cy, [0, 0, 0], found(0, 3, 9))])
  expect view.wiring == wired([connect(0, 3), connect(3, 9), connect(1, 4)])
  expect view.disputed() == [4, 8] and view.causes(4) == [first_of(cy)]
}

test "a dependent job is blamed on the latest cause, whichever side of the terminal that is on" {
  (first, latest) = each((connect(5, 7), connect(2, 5)), (connect(7, 5), connect(5, 2)))
  view = merged([
    written(bob, [0, 0, 0], :job([first])),
    written(cy, [0, 0, 0], found(none, 7, none)),
    written(ann, [0, 1, 0], :job([latest])),
    written(bob, [1, 1, 0], :job([connect(5, 6)])),
  ])

  dependent = Id { author: bob, index: 1 }
  expect view.set_aside[dependent] == :depends_on(first_of(ann), 5)
  expect view.causes(5) == [first_of(bob), first_of(ann), dependent]
}

test "a set-aside observation is only settled by an observer who had it, whoever is listed first" {
  (first, second) = each((ann, cy), (cy, ann))
  records = [
    written(bob, [0, 0, 0], :job([connect(5, 6)])),
    written(first, [0, 0, 0], found(1, 4, 5)),
    written(second, [0, 0, 0], found(none, 1, 4)),
  ]

  view = merged(records)
  expect not view.set_aside.has(first_of(second)) and view.causes(1) == [first_of(first)]
  expect not merged(records[..] + [written(second, [1, 1, 1], found(none, 1, 4))]).is_disputed(1)
}

test "two who each find one end of a wire gone leave no doubt, though neither had heard" {
  (first, second) = each((ann, cy), (cy, ann))
  view = merged([
    written(first, [0, 0, 0], found(0, 3, none)),
    written(second, [0, 0, 0], found(none, 8, none)),
  ])
  expect view.wiring.is_bare(8) and view.disputed() == []
}

test "a job that's set aside for a displaced wire comes back if that observation is set aside" {
  records = [
    written(ann, [0, 0, 0], found(none, 0, none)),
    written(bob, [0, 0, 0], :job([disconnect(3, 8)])),
  ]

  expect merged(records).set_aside[first_of(bob)] == :depends_on(first_of(ann), 3)

  view = merged(records[..] + [written(bob, [0, 1, 0], :job([disconnect(0, 3)]))])
  expect view.set_aside.keys() == [first_of(ann), Id { author: bob, index: 1 }]
  expect view.wiring.is_bare(8) and view.disputed() == [0, 3]
}

test "a job that names a pair with an unseen side is set aside" {
  view = merged([
    written(ann, [0, 0, 0], found(none, 5, 6)),
    written(bob, [1, 0, 0], :job([each(connect(6, 7), disconnect(5, 6))])),
  ])
  expect view.set_aside[first_of(bob)] == :depends_on(first_of(ann), 6)
  expect view.set_aside.size == 1 and not view.wiring.is_bare(6)
}

test "an unseen side that's in doubt already gains no cause" {
  view = merged(rival_moves() + [written(cy, [1, 1, 0], found(none, 0, 5))])
  expect view.causes(5) == [first_of(ann), first_of(bob)]
}

test "a pair counts as connected even if the observation displaces its only wire" {
  view = merged([
    written(ann, [0, 0, 0], :job([connect(5, 6)])),
    written(ann, [1, 0, 0], found(none, 7, 6)),
  ])
  expect view.disputed() == [5]
}

test "a wire to an unconnected number or house raises no doubt" {
  view = merged([
    written(ann, [0, 0, 0], :job([disconnect(0, 3), disconnect(3, 8)])),
    written(ann, [1, 0, 0], found(0, 5, 8)),
  ])
  expect view.disputed() == []
}

test "an order may name disputed terminals, and changes no wire and no doubt" {
  before = merged(rival_moves())
  view = merged(
    rival_moves() + [written(cy, [0, 0, 0], ordered(0, 7)), written(cy, [1, 1, 1], ordered(0, 6))]
  )

  expect view.wiring == before.wiring and view.doubts == before.doubts
  expect view.set_aside == before.set_aside
}
