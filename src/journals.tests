test "a power cut at any byte leaves the flushed record, and all or none of the next" (
  saved: Record,
  torn: Record,
  later: Record,
) {
  var journal = Journal.new()
  journal.append(saved)
  journal.flush()
  journal.append(torn)

  size = journal.unflushed_bytes()
  for surviving_bytes in 0..=size {
    var cut = copy journal
    cut.cut_power(surviving_bytes)
    survivors: List<Record> = if surviving_bytes == size { [saved, torn] } else { [saved] }
    expect cut.recover() == survivors

    cut.append(later)
    expect cut.recover() == survivors + [later]
  }
}

test "a flush doesn't finish while the power is going" {
  var journal = Journal.new()
  journal.start_failing()
  expect journal.flush() fails PowerCut {}
  journal.cut_power(0)
  expect journal.flush() succeeds
}
