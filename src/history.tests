import ./samples { ann, bob, connect, cy, first_of, history_of, written }

test "a record waits for all that its author had, and is only taken once" {
  first = written(ann, [0, 0, 0], :job([connect(0, 2)]))
  second = written(bob, [1, 0, 0], :job([connect(2, 4)]))
  expect not history_of([]).is_ready_for(second)
  expect history_of([first]).is_ready_for(second)
  expect not history_of([first]).is_ready_for(first)
}

test "a job doesn't clash with one that its author knew of" {
  history = history_of([
    written(bob, [0, 0, 0], :job([connect(0, 2)])),
    written(ann, [0, 1, 0], :job([connect(2, 4)])),
  ])
  expect history.rivals.is_empty()
  expect history.sequence() == [first_of(bob), first_of(ann)]
  expect history.missing_from(Version { counts: [0, 1, 0] }) == [first_of(ann)]
}

test "three claims on one pair all clash, in whatever order they arrive" {
  arrivals = each([ann, bob, cy], [cy, bob, ann], [bob, cy, ann])
  history =
    history_of(arrivals.map(author => written(author, [0, 0, 0], :job([connect(author, 5)]))))
  expect history.sequence() == [first_of(ann), first_of(bob), first_of(cy)]
  expect history.sequence().map(id => history.rivals[id].author) == [bob, ann, ann]
}

test "a record isn't taken if it would be merged ahead of one that its author had" {
  history = history_of([
    written(cy, [0, 0, 0], :job([connect(0, 2)])),
    written(bob, [0, 0, 1], :job([connect(2, 4)])),
  ])
  expect not history.is_ready_for(written(ann, [0, 1, 0], :job([connect(4, 6)])))
  expect history.is_ready_for(written(ann, [0, 1, 1], :job([connect(4, 6)])))
}
