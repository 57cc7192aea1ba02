// Generates days of work for other modules' tests, with the real wires and the model to judge them
// by. The district is so small that nearly everything overlaps. The tests here only check that the
// days reach the cases that the others are about.
import random
import ./copper { Copper }
import ./crews { Conditions, Crew }
import ./dead_runs
import ./history { History }
import ./model { Model, Start, wire_on }
import ./network { Faults }
import ./plant { Plant }
import ./records { Author, Id, Record, ServiceOrder, Work }
import ./samples { connect, disconnect, district, found, ordered, served_district }
import ./tracing
import ./troubles { Trouble }
import ./views { View }
import ./wiring { Side, Step, Terminal }

// A job that fits the view, made of connections between any terminals that a line could join.
fn any_job(view: View, edit rng: random.Rng) -> List<Step> {
  var wiring = copy view.wiring, steps = List<Step>()
  for _ in 0..rng.between(1, 2) {
    from = rng.between(0, 7)
    to = rng.between(3, 10)
    if from == to { continue }
    for side in [
      Side { terminal: from, facing: :house },
      Side { terminal: to, facing: :exchange },
    ] {
      had = wiring.at(side) else continue
      steps.push(disconnect(had.from, had.to))
      wiring.clear(side)
    }

    if rng.chance(0.8) {
      steps.push(connect(from, to))
      wiring.join(connect(from, to).connection)
    }
  }

  steps
}

// An observation that has nothing to do with the real wires.
fn any_observation(edit rng: random.Rng) -> Work {
  terminal = rng.below(11)
  from = rng.between(0, 7)
  to = rng.between(3, 10)
  found(
    if terminal >= 3 and from != terminal and rng.chance(0.6) { from } else { none },
    terminal,
    if terminal <= 7 and to != terminal and rng.chance(0.6) { to } else { none },
  )
}

// Half of the time, this is for the house that the number's line was meant for.
fn any_order(edit rng: random.Rng) -> Work {
  number = rng.below(3)
  if rng.chance(0.5) { return ordered(number, number + 8) }
  ordered(number, if rng.chance(0.3) { none } else { rng.between(8, 10) })
}

// On a careless day, some work goes unrecorded and some observations are mistaken.
pub type Habits = careful | careless

pub data Day {
  plant: Plant,
  crew: Crew,
  copper: Copper,
  confirmed: Map<Id, Work>,
  has_orders: Bool,
}

pub fn Day.new(seed: Int, has_orders: Bool = false) -> Day {
  conditions = Conditions {
    seed,
    faults: Faults { loss: 30, repeats: 20, max_delay: 3 },
    crashes: 5,
  }

  plant = if has_orders { served_district() } else { district() }
  Day {
    plant,
    crew: Crew.new(3, plant, conditions),
    copper: Copper.new(district()),
    confirmed: Map(),
    has_orders,
  }
}

fn Day.model(self, author: Author) -> Model {
  start = Start {
    numbers: [0, 1, 2],
    pairs: [3, 4, 5, 6, 7],
    houses: [8, 9, 10],
    wires: [connect(0, 3), connect(3, 8), connect(1, 4), connect(4, 9)].map(
      step => step.connection
    ),
    serves: if @has_orders { [ServiceOrder { number: 0, house: 8 }] } else { [] },
  }

  Model.new(start, all_records(@crew.history(author)))
}

// The device has to refuse just what the model does.
pub fn Day.work(edit self, author: Author, work: Work, crashes: Bool) {
  expected = @model(author).refusal(work)
  survivor: Id? = (if crashes {
    @crew.write_and_crash(author, work)
  } else {
    @crew.write(author, work)
  }) catch refusal {
    expect refusal == expected
    return
  }

  expect expected is none
  id = survivor else return
  expect not @confirmed.has(id)
  @confirmed[id] = work
  if work is :job(steps) { @copper.perform(steps) }
}

// Compares what a device shows with the model's merge of the records that it has.
pub fn Day.check_view(edit self, author: Author) {
  view = @crew.view(author).value
  expected = @model(author)
  expect view.set_aside.map((id, reason) => (id, reason)) == expected.set_aside
  expect dead_runs.offered(@plant, view) == expected.offered_runs()
  for terminal in 0..11 {
    expect view.causes(terminal) == expected.causes(terminal)
    for facing in wiring.Facing.all {
      side = Side { terminal, facing }
      expect view.wiring.at(side) == wire_on(expected.wires, side)
    }
  }

  for number, trouble in @troubles(author) {
    expect view.orders.standing(number).map(order => (order.id, order.house))
      == expected.standing(number)
    expect view.orders.house_of(number) == expected.house_of(number)
    expect trouble == expected.trouble(number)
  }
}

pub fn Day.troubles(edit self, author: Author) -> List<Trouble?> {
  view = @crew.view(author).value
  tracing.lines(@plant, view).map(line => troubles.trouble_on(@plant, view, line))
}

pub fn any_day(seed: Int, habits: Habits, has_orders: Bool = false) -> Day {
  watch_day(seed, habits, has_orders, (edit _day) => {})
}

// Ends with everybody in sync.
pub fn watch_day(seed: Int, habits: Habits, has_orders: Bool, after_visit: fn(edit Day)) -> Day {
  var rng = random.new(seed)
  var day = Day.new(seed, has_orders)

  // Some days are quiet and well connected, and on others nearly everything clashes.
  ticks_between = rng.between(1, 20)
  for _ in 0..rng.between(1, 30) {
    if has_orders and rng.chance(0.4) {
      day.work(rng.below(3), any_order(edit rng), rng.chance(0.1))
    }

    author = rng.below(3)
    if habits == :careless and rng.chance(0.2) {
      day.copper.perform(any_job(day.crew.view(author).value, edit rng))
    }

    work: Work = if rng.chance(0.5) {
      :job(any_job(day.crew.view(author).value, edit rng))
    } else if habits == :careless and rng.chance(0.3) {
      any_observation(edit rng)
    } else {
      :observation(day.copper.observe(rng.below(11)))
    }

    day.work(author, work, rng.chance(0.1))
    online = day.crew.everybody().filter(_ => rng.chance(0.8))
    for _ in 0..rng.below(ticks_between) { day.crew.tick(online) }
    after_visit(edit day)
  }

  day.crew.sync(day.crew.everybody())
  day
}

// Each round's list is shared out among the crew, who work at the same time and then sync.
// No terminal may be listed again after its visit, so the rounds end.
pub fn Day.inspect_until_settled(edit self, seed: Int) {
  var rng = random.new(seed), visited = Set<Terminal>()
  loop {
    @crew.sync(@crew.everybody())
    listed = tracing.to_inspect(district(), @crew.view(0).value)
    if listed.is_empty() { return }

    for terminal in listed {
      expect not visited.has(terminal)
      visited.add(terminal)
      @work(rng.below(3), :observation(@copper.observe(terminal)), false)
    }
  }
}

pub fn all_records(history: History) -> List<Record> {
  history.chains.flat_map(chain => List.filled_by(chain.size(), index => chain.record(index).value))
}

test "careless days get as far as a displaced wire, and observers who disagree" {
  var displaced = 0, disagreed = 0
  for seed in 0..40 {
    var day = any_day(seed, :careless)
    view = day.crew.view(0).value
    history = day.crew.history(0)
    displaced += view.doubts.count((_, causes) => not view.set_aside.has(causes[0].id))
    disagreed += history.rivals.count(
      (a, b) => [a, b].all(id => history.record(id).work is :observation(_))
    )
  }

  expect displaced > 0 and disagreed > 0
}

test "careful days with orders get as far as every kind of trouble" {
  var listed = List<Trouble>()
  for seed in 0..100 {
    var day = any_day(seed, :careful, true)
    listed.extend(day.troubles(0).filter_map(trouble => trouble))
  }

  expect listed.has(:contested) and listed.any(trouble => trouble is :unsure(_))
  expect listed.any(trouble => trouble is :cut_off(_, _))
  expect listed.any(trouble => trouble is :crossed(_, _))
  expect listed.any(trouble => trouble is :unordered(_))
}

test "careful days get as far as offering a ring, a run with a house and one without" {
  var runs = List<tracing.Route>()
  for seed in 0..100 {
    var day = any_day(seed, :careful)
    runs.extend(dead_runs.offered(day.plant, day.crew.view(0).value))
  }

  expect runs.any(run => run.last() == run[0]) and runs.any(run => run[run.size - 1] >= 8)
  expect runs.any(run => run.last() != run[0] and run[run.size - 1] < 8)
}
