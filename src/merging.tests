// Checks merging, rulings and inspections on generated days.
import ./days { Day, Habits, all_records, any_day, watch_day }
import ./samples { connect, district }

test "all day, each device shows what a plain model makes of its records" (seed: Int) {
  var day = watch_day(seed, each(Habits.all), each(false, true), (edit so_far) => {
    for author in 0..3 { so_far.check_view(author) }
  })

  day.check_view(0)
}

test "everybody ends with all confirmed work, and the same view of it" (seed: Int) {
  var day = any_day(seed, each(Habits.all), each(false, true))
  fresh = plain_merge(day.plant, day.crew.history(0))
  for author in day.crew.everybody() {
    expect day.crew.view(author).value == fresh
    expect day.troubles(author) == day.troubles(0)
    expect day.crew.history(author).sequence().size == day.confirmed.size
    for id, work in day.confirmed { expect day.crew.history(author).record(id).work == work }
  }
}

// Whether one of the rulings knew of the record, and saw that side.
fn is_ruled_on(side: Side, record: Record, rulings: [Record]) -> Bool {
  rulings.any(ruling => ruling.seen.has(record.id()) and ruling.work.sides().has(side))
}

test "what's set aside stays in doubt until a later ruling, and no job is built on it" (seed: Int) {
  var day = any_day(seed, each(Habits.all))
  view = day.crew.view(0).value
  records = all_records(day.crew.history(0))
  accepted = records.filter(record => not view.set_aside.has(record.id()))
  rulings = accepted.filter(record => record.work is :observation(_))

  for record in records {
    if not view.set_aside.has(record.id()) { continue }
    for side in record.work.sides() {
      expect view.is_disputed(side.terminal) or is_ruled_on(side, record, rulings)
      for job in accepted {
        if job.work is :job(_) and job.seen.has(record.id()) and job.work.names(side.terminal) {
          expect is_ruled_on(side, record, rulings.filter(ruling => job.seen.has(ruling.id())))
        }
      }
    }
  }
}

test "a job is only set aside for a clash, or for what was left in doubt" (seed: Int) {
  habits = each(Habits.all)
  var day = any_day(seed, habits)
  history = day.crew.history(0)
  view = plain_merge(district(), history)
  for id, reason in view.set_aside {
    if habits == :careful { expect not history.rivals.is_empty() }
    expect reason is not :misfit(_)
    if reason is :clashes_with(rival) { expect history.rivals.get(id) == rival }
    if reason is :depends_on(cause, terminal) {
      earlier = history.record(cause).work
      expect history.record(id).work.names(terminal)
      expect if view.set_aside.has(cause) {
        earlier.names(terminal)
      } else {
        earlier is :observation(_)
      }
    }
  }
}

test "one round of the terminals settles every dispute" (seed: Int) {
  var day = any_day(seed, each(Habits.all))
  for terminal in district().terminals() {
    day.work(1, :observation(day.copper.observe(terminal)), false)
  }

  day.crew.sync(day.crew.everybody())

  view = day.crew.view(0).value
  expect view.doubts.is_empty() and day.copper.find_mistake(view) is none
}

test "inspecting whatever is listed ends with nothing in doubt" (seed: Int) {
  var day = any_day(seed, each(Habits.all), each(false, true))
  day.inspect_until_settled(seed)
  for author in day.crew.everybody() {
    expect day.crew.view(author).doubts.is_empty()
    day.check_view(author)
  }
}

test "one look anywhere on an unrecorded line leads inspectors to all of it" (seed: Int) {
  var day = Day.new(seed)
  day.copper.perform([connect(2, 6), connect(6, 5), connect(5, 7), connect(7, 10)])
  day.work(0, :observation(day.copper.observe(each(2, 6, 5, 7, 10))), false)

  day.inspect_until_settled(seed)
  expect day.copper.find_mistake(day.crew.view(0).value) is none
}
