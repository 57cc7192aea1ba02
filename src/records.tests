import ./samples { connect, disconnect, found, ordered }

fn conflict(a: Work, b: Work) -> Bool {
  expect a.conflicts_with(b) == b.conflicts_with(a)
  a.conflicts_with(b)
}

test "jobs conflict if they name the same terminal, on either side" {
  expect conflict(:job([connect(0, 2)]), :job([connect(1, 2)]))
  expect conflict(:job([connect(0, 2)]), :job([connect(2, 4)]))
  expect conflict(:job([connect(0, 2)]), :job([connect(0, 2)]))
  expect conflict(:job([connect(1, 3), disconnect(0, 2)]), :job([connect(5, 6), connect(2, 4)]))
  expect not conflict(:job([connect(0, 2)]), :job([connect(1, 3)]))
}

test "long jobs conflict by a single terminal, wherever it comes" {
  size = each(short_job, short_job + 1, 50)
  first: Work = :job(List.filled_by(size, at => connect(2 * at, 2 * at + 1)))
  apart = List.filled_by(size, at => connect(100 + at, 200 + at))
  expect not conflict(first, :job(apart))
  for terminal in 0..2 * size {
    expect conflict(first, :job(apart + [connect(terminal, 300)]))
    expect conflict(first, :job([disconnect(300, terminal)] + apart))
  }
}

test "a job conflicts with an observation of its terminal, or of a wire to it" {
  expect conflict(:job([connect(0, 2)]), found(none, 2, none))
  expect conflict(:job([connect(0, 2)]), found(2, 3, none))
  expect conflict(:job([connect(0, 2)]), found(none, 1, 2))
  expect not conflict(:job([connect(0, 2)]), found(1, 3, 4))
}

test "observations only conflict if they disagree about a side" {
  expect not conflict(found(0, 2, 4), found(0, 2, 4))
  expect not conflict(found(0, 2, 4), found(2, 4, none))
  expect conflict(found(0, 2, 4), found(1, 2, 4))
  expect conflict(found(0, 2, 4), found(none, 4, none))
  expect conflict(found(0, 2, none), found(0, 3, none))
}

test "an order conflicts with nothing" (other: Work) {
  for work in [other, :job([connect(0, 8)]), found(0, 8, none), ordered(0, 9), ordered(1, 8)] {
    expect not conflict(ordered(0, 8), work)
  }
}
