// Compares whole crews with the real wires, and with a plain reading of the rules, on generated
// days in a district so small that nearly everything overlaps.
import random
import ./copper { Copper }
import ./crews { Conditions, Crew }
import ./dead_runs
import ./history { History }
import ./model { Model, Start, wire_on }
import ./network { Faults }
import ./records { Author, Id, Record, ServiceOrder, Work }
import ./samples { connect, disconnect, district, found, ordered, served_district }
import ./views { View }
import ./wiring { Side, Step, Terminal }
import ./tracing
import ./reports
import ./troubles { Trouble }

// A job that fits the view, made of connections between any terminals that a line could join.
fn any_job(view: View, edit rng: random.Rng) -> List<Step> {
  var wiring = copy view.wiring, steps = List<Step>()
  for _ in 0..rng.between(1, 2) {
    from = rng.between(0, 7)
    to = rng.between(3, 10)
    if from == to { continue }
    for side in [
      Side { terminal: from, facing: :house },
      Side { terminal: to, facing: :exchange },
    ] {
      had = wiring.at(side) else continue
      steps.push(disconnect(had.from, had.to))
      wiring.clear(side)
    }

    if rng.chance(0.8) {
      steps.push(connect(from, to))
      wiring.join(connect(from, to).connection)
    }
  }

  steps
}

// An observation that has nothing to do with the real wires.
fn any_observation(edit rng: random.Rng) -> Work {
  terminal = rng.below(11)
  from = rng.between(0, 7)
  to = rng.between(3, 10)
  found(
    if terminal >= 3 and from != terminal and rng.chance(0.6) { from } else { none },
    terminal,
    if terminal <= 7 and to != terminal and rng.chance(0.6) { to } else { none },
  )
}

// Half of the time, this is for the house that the number's line was meant for.
fn any_order(edit rng: random.Rng) -> Work {
  number = rng.below(3)
  if rng.chance(0.5) { return ordered(number, number + 8) }
  ordered(number, if rng.chance(0.3) { none } else { rng.between(8, 10) })
}

// On a careless day, some work goes unrecorded and some observations are mistaken.
type Habits = careful | careless

data Day { plant: Plant, crew: Crew, copper: Copper, confirmed: Map<Id, Work>, has_orders: Bool }

fn Day.new(seed: Int, has_orders: Bool = false) -> Day {
  conditions = Conditions {
    seed,
    faults: Faults { loss: 30, repeats: 20, max_delay: 3 },
    crashes: 5,
  }

  plant = if has_orders { served_district() } else { district() }
  Day {
    plant,
    crew: Crew.new(3, plant, conditions),
    copper: Copper.new(district()),
    confirmed: Map(),
    has_orders,
  }
}

fn Day.model(self, author: Author) -> Model {
  start = Start {
    numbers: [0, 1, 2],
    pairs: [3, 4, 5, 6, 7],
    houses: [8, 9, 10],
    wires: [connect(0, 3), connect(3, 8), connect(1, 4), connect(4, 9)].map(
      step => step.connection
    ),
    serves: if @has_orders { [ServiceOrder { number: 0, house: 8 }] } else { [] },
  }

  Model.new(start, all_records(@crew.history(author)))
}

// The device has to refuse just what the model does.
fn Day.work(edit self, author: Author, work: Work, crashes: Bool) {
  expected = @model(author).refusal(work)
  survivor: Id? = (if crashes {
    @crew.write_and_crash(author, work)
  } else {
    @crew.write(author, work)
  }) catch refusal {
    expect refusal == expected
    return
  }

  expect expected is none
  id = survivor else return
  expect not @confirmed.has(id)
  @confirmed[id] = work
  if work is :job(steps) { @copper.perform(steps) }
}

// Compares what a device shows with the model's merge of the records that it has.
fn Day.check_view(edit self, author: Author) {
  view = @crew.view(author).value
  expected = @model(author)
  expect view.set_aside.map((id, reason) => (id, reason)) == expected.set_aside
  expect dead_runs.offered(@plant, view) == expected.offered_runs()
  for terminal in 0..11 {
    expect view.causes(terminal) == expected.causes(terminal)
    for facing in wiring.Facing.all {
      side = Side { terminal, facing }
      expect view.wiring.at(side) == wire_on(expected.wires, side)
    }
  }

  for number, trouble in @troubles(author) {
    expect view.orders.standing(number).map(order => (order.id, order.house))
      == expected.standing(number)
    expect view.orders.house_of(number) == expected.house_of(number)
    expect trouble == expected.trouble(number)
  }
}

fn Day.troubles(edit self, author: Author) -> List<Trouble?> {
  view = @crew.view(author).value
  tracing.lines(@plant, view).map(line => troubles.trouble_on(@plant, view, line))
}

fn any_day(seed: Int, habits: Habits, has_orders: Bool = false) -> Day {
  watch_day(seed, habits, has_orders, (edit _day) => {})
}

// Ends with everybody in sync.
fn watch_day(seed: Int, habits: Habits, has_orders: Bool, after_visit: fn(edit Day)) -> Day {
  var rng = random.new(seed)
  var day = Day.new(seed, has_orders)

  // Some days are quiet and well connected, and on others nearly everything clashes.
  ticks_between = rng.between(1, 20)
  for _ in 0..rng.between(1, 30) {
    if has_orders and rng.chance(0.4) {
      day.work(rng.below(3), any_order(edit rng), rng.chance(0.1))
    }

    author = rng.below(3)
    if habits == :careless and rng.chance(0.2) {
      day.copper.perform(any_job(day.crew.view(author).value, edit rng))
    }

    work: Work = if rng.chance(0.5) {
      :job(any_job(day.crew.view(author).value, edit rng))
    } else if habits == :careless and rng.chance(0.3) {
      any_observation(edit rng)
    } else {
      :observation(day.copper.observe(rng.below(11)))
    }

    day.work(author, work, rng.chance(0.1))
    online = day.crew.everybody().filter(_ => rng.chance(0.8))
    for _ in 0..rng.below(ticks_between) { day.crew.tick(online) }
    after_visit(edit day)
  }

  day.crew.sync(day.crew.everybody())
  day
}

test "all day, each device shows what a plain model makes of its records" (seed: Int) {
  var day = watch_day(seed, each(Habits.all), each(false, true), (edit so_far) => {
    for author in 0..3 { so_far.check_view(author) }
  })

  day.check_view(0)
}

test "everybody ends with all confirmed work, and the same view of it" (seed: Int) {
  var day = any_day(seed, each(Habits.all), each(false, true))
  fresh = merge(day.plant, day.crew.history(0))
  for author in day.crew.everybody() {
    expect day.crew.view(author).value == fresh
    expect day.troubles(author) == day.troubles(0)
    expect day.crew.history(author).in_order().size == day.confirmed.size
    for id, work in day.confirmed { expect day.crew.history(author).record(id).work == work }
  }
}

test "certain lines and spare pairs are as the real wires have them" (seed: Int) {
  var day = any_day(seed, :careful, each(false, true))
  view = day.crew.view(0).value
  expect day.copper.find_mistake(view) is none
  for line in tracing.lines(district(), view) {
    if line.is_uncertain { continue }
    for at, terminal in line.route {
      expect day.copper.observe(terminal).to == line.route.get(at + 1)
    }
  }

  for terminal in tracing.spares(district(), view) {
    expect day.copper.observe(terminal).from is none and day.copper.observe(terminal).to is none
  }
}

test "clearing a run that's offered frees its pairs, and touches no real line" (seed: Int) {
  var day = any_day(seed, :careful, each(false, true))
  for run in dead_runs.offered(day.plant, day.crew.view(0).value) {
    var cleared = copy day.copper
    cleared.perform(day.plant.steps(:disconnect, run))
    for number in 0..3 { expect cleared.end_of(number) == day.copper.end_of(number) }
    for terminal in run {
      expect cleared.observe(terminal).from is none and cleared.observe(terminal).to is none
    }
  }
}

test "a number with no trouble really reaches its house, and one that's cut off or crossed is" (
  seed: Int,
) {
  var day = any_day(seed, :careful, true)
  for number, trouble in day.troubles(0) {
    house = day.crew.view(0).orders.house_of(number) else continue
    var end: Terminal = number
    while day.copper.observe(end).to is some(next) { end = next }
    if trouble is none { expect end == house }
    if trouble is :cut_off(_, stop) { expect end == stop and end < 8 }
    if trouble is :crossed(_, reached) { expect end == reached and end >= 8 and end != house }
  }
}

test "all day, no house belongs to two numbers, and a serves line is never contested" (seed: Int) {
  _ = watch_day(seed, each(Habits.all), true, (edit so_far) => {
    for author in 0..3 {
      book = so_far.crew.view(author).orders
      houses = [0, 1, 2].filter_map(number => book.house_of(number))
      expect Set.of(houses).size == houses.size
      if book.standing(0).any(order => order.id is none) { expect book.house_of(0) == 8 }
    }
  })
}

test "one round of the terminals settles every dispute" (seed: Int) {
  var day = any_day(seed, each(Habits.all))
  for terminal in district().terminals() {
    day.work(1, :observation(day.copper.observe(terminal)), false)
  }

  day.crew.sync(day.crew.everybody())

  view = day.crew.view(0).value
  expect view.doubts.is_empty() and day.copper.find_mistake(view) is none
}

// Each round's list is shared out among the crew, who work at the same time and then sync.
// No terminal may be listed again after its visit, so the rounds end.
fn Day.inspect_until_settled(edit self, seed: Int) {
  var rng = random.new(seed), visited = Set<Terminal>()
  loop {
    @crew.sync(@crew.everybody())
    listed = tracing.to_inspect(district(), @crew.view(0).value)
    if listed.is_empty() { return }

    for terminal in listed {
      expect not visited.has(terminal)
      visited.add(terminal)
      @work(rng.below(3), :observation(@copper.observe(terminal)), false)
    }
  }
}

test "inspecting whatever is listed ends with nothing in doubt" (seed: Int) {
  var day = any_day(seed, each(Habits.all), each(false, true))
  day.inspect_until_settled(seed)
  for author in day.crew.everybody() {
    expect day.crew.view(author).doubts.is_empty()
    day.check_view(author)
  }
}

test "one look anywhere on an unrecorded line leads inspectors to all of it" (seed: Int) {
  var day = Day.new(seed)
  day.copper.perform([connect(2, 6), connect(6, 5), connect(5, 7), connect(7, 10)])
  day.work(0, :observation(day.copper.observe(each(2, 6, 5, 7, 10))), false)

  day.inspect_until_settled(seed)
  expect day.copper.find_mistake(day.crew.view(0).value) is none
}

fn all_records(history: History) -> List<Record> {
  history.chains.flat_map(chain => List.filled_by(chain.size(), index => chain.record(index).value))
}

// Whether one of the rulings knew of the record, and saw that side.
fn is_ruled_on(side: Side, record: Record, rulings: [Record]) -> Bool {
  rulings.any(ruling => ruling.seen.has(record.id()) and ruling.work.sides().has(side))
}

test "what's set aside stays in doubt until a later ruling, and no job is built on it" (seed: Int) {
  var day = any_day(seed, each(Habits.all))
  view = day.crew.view(0).value
  records = all_records(day.crew.history(0))
  accepted = records.filter(record => not view.set_aside.has(record.id()))
  rulings = accepted.filter(record => record.work is :observation(_))

  for record in records {
    if not view.set_aside.has(record.id()) { continue }
    for side in record.work.sides() {
      expect view.is_disputed(side.terminal) or is_ruled_on(side, record, rulings)
      for job in accepted {
        if job.work is :job(_) and job.seen.has(record.id()) and job.work.names(side.terminal) {
          expect is_ruled_on(side, record, rulings.filter(ruling => job.seen.has(ruling.id())))
        }
      }
    }
  }
}

test "a job is only set aside for a clash, or for what was left in doubt" (seed: Int) {
  habits = each(Habits.all)
  var day = any_day(seed, habits)
  history = day.crew.history(0)
  view = merge(district(), history)
  for id, reason in view.set_aside {
    if habits == :careful { expect not history.rivals.is_empty() }
    expect reason is not :misfit(_)
    if reason is :clashes_with(rival) { expect history.rivals.get(id) == rival }
    if reason is :depends_on(cause, terminal) {
      earlier = history.record(cause).work
      expect history.record(id).work.names(terminal)
      expect if view.set_aside.has(cause) {
        earlier.names(terminal)
      } else {
        earlier is :observation(_)
      }
    }
  }
}

test "a record puts in doubt just the lines that pass through a terminal which it disputes" (
  seed: Int,
) {
  var day = any_day(seed, each(Habits.all))
  view = day.crew.view(0).value
  lines = tracing.lines(district(), view)
  var expected = Map<Id, List<Terminal>>()
  for id in district().terminals().flat_map(terminal => view.causes(terminal)) {
    affected = lines.filter(line => line.route.any(terminal => view.causes(terminal).has(id)))
    expected[id] = affected.map(line => line.route[0])
  }

  expect tracing.lines_in_doubt(view, lines) == expected
}

test "the printed report never calls a disputed terminal spare, or its line certain" (seed: Int) {
  var day = any_day(seed, each(Habits.all))
  view = day.crew.view(0).value
  plant = district()
  named = reports.District { plant, technicians: ["ann", "bob", "cy"] }
  report = named.report(day.crew.history(0), view)
  rows = report.lines()[1..4].map(row => row.words().list())
  (_, some(lists)) = report.cut_text("Inspect:") else panic("a report says what to inspect")
  (inspect, some(spare)) = lists.cut_text("Spare:") else panic("a report lists the spares")

  for row in rows {
    expect (row[0] == "uncertain") == row.any(stop => stop.ends_with("?"))
  }

  for terminal in plant.terminals() {
    name = plant.name(terminal)
    is_disputed = view.is_disputed(terminal)
    expect inspect.contains(name) == is_disputed
    if is_disputed {
      expect not spare.contains(name) and not rows.any(row => row.has(name))
    }
  }
}

test "the printed report puts no pair in two places, and loses none once all is inspected" (
  seed: Int,
) {
  var day = any_day(seed, each(Habits.all))
  if each(false, true) { day.inspect_until_settled(seed) }
  named = reports.District { plant: day.plant, technicians: ["ann", "bob", "cy"] }
  view = day.crew.view(0).value
  report = named.report(day.crew.history(0), view)
  (lines, _) = report.cut_text("Set aside:")
  (_, some(offers)) = report.cut_text("Spare:") else panic("a report lists the spares")

  var listed = List<Text>()
  for row in (lines + offers).lines() {
    var words = row.words().list()
    is_ring = row.contains(" > ") and words.first() == words.last()
    if is_ring { words.truncate(words.size - 1) }
    for word in words { listed.push(word) }
  }

  for pair in 3..8 {
    mentions = listed.count(word => word == day.plant.name(pair))
    expect if view.doubts.is_empty() { mentions == 1 } else { mentions <= 1 }
  }
}

test "careless days get as far as a displaced wire, and observers who disagree" {
  var displaced = 0, disagreed = 0
  for seed in 0..40 {
    var day = any_day(seed, :careless)
    view = day.crew.view(0).value
    history = day.crew.history(0)
    displaced += view.doubts.count((_, causes) => not view.set_aside.has(causes[0].id))
    disagreed += history.rivals.count(
      (a, b) => [a, b].all(id => history.record(id).work is :observation(_))
    )
  }

  expect displaced > 0 and disagreed > 0
}

test "careful days with orders get as far as every kind of trouble" {
  var listed = List<Trouble>()
  for seed in 0..100 {
    var day = any_day(seed, :careful, true)
    listed.extend(day.troubles(0).filter_map(trouble => trouble))
  }

  expect listed.has(:contested) and listed.any(trouble => trouble is :unsure(_))
  expect listed.any(trouble => trouble is :cut_off(_, _))
  expect listed.any(trouble => trouble is :crossed(_, _))
  expect listed.any(trouble => trouble is :unordered(_))
}

test "careful days get as far as offering a ring, a run with a house and one without" {
  var runs = List<tracing.Route>()
  for seed in 0..100 {
    var day = any_day(seed, :careful)
    runs.extend(dead_runs.offered(day.plant, day.crew.view(0).value))
  }

  expect runs.any(run => run.last() == run[0]) and runs.any(run => run[run.size - 1] >= 8)
  expect runs.any(run => run.last() != run[0] and run[run.size - 1] < 8)
}
