// Simulates a day in a made-up town. Technicians drift in and out of coverage as they work on the
// real wires, and at the end what they've merged is checked against those.
import cli
import random { Rng }
import ./copper { Copper }
import ./crews { Conditions, Crew }
import ./districts { District }
import ./merging
import ./naming { Names }
import ./network { Percent, happens }
import ./planning { LineCount, Town }
import ./records { Author, Id, Work }
import ./reports { Narrator, Occasion }
import ./tracing
import ./troubles
import ./views { View }

pub type CrewSize = u16 where it >= 1, "has to be at least 1"

pub data Plan {
  technicians: CrewSize = 3,  // how many there are
  lines: LineCount = 12,      // how many lines the town has
  visits: u32 = 12,           // how many jobs, observations and orders are attempted
  offline: Percent = 40,      // how much of the time a technician is out of coverage
  inspect: Bool,              // afterward, send somebody to every disputed terminal
  orders: Bool,               // start with the wired lines served, and record orders too
}

pub Plan is cli.Cli { offline as "--offline PERCENT" }

// Time passes between visits, and coverage comes and goes with this chance in each tick.
const ticks_per_visit = 8
const coverage_change: Percent = 10

const first_names = ["ann", "bob", "cy", "di", "ed", "flo", "gus", "hal"]

// The technician whose view is reported, and who does the final inspection.
const foreman: Author = 0

pub data Outcome { story: Text, is_sound: Bool }

type Day {
  district: District,
  crew: Crew,
  copper: Copper,
  confirmed: Map<Id, Work> = Map(),
  story: Text = "",
}

pub fn simulate_day(plan: Plan, conditions: Conditions) -> Outcome {
  town = Town.new(plan.lines, plan.orders)
  var day = Day.new(town, plan.technicians, conditions)
  day.work(town, plan, conditions)
  var is_sound = day.review(:end_of_day)
  if plan.inspect {
    day.inspect_disputes()
    if not day.review(:after_inspection) { is_sound = false }
  }

  Outcome { story: day.story + reports.tell_network(day.crew), is_sound }
}

fn Day.new(town: Town, crew_size: CrewSize, conditions: Conditions) -> Day {
  var technicians = Names.new()
  for at in 0..crew_size {
    _ = technicians.add(first_names.get(at) else "tech{at + 1}")
      else panic("these names all differ")
  }

  Day {
    district: District { plant: town.plant, technicians },
    crew: Crew.new(crew_size, town.plant, conditions),
    copper: Copper.new(town.plant),
  }
}

fn Day.narrator(self) -> Narrator { Narrator.new(@district) }

fn Day.work(edit self, town: Town, plan: Plan, conditions: Conditions) {
  var rng = random.stream(conditions.seed, 2)
  everybody = @crew.everybody()
  var is_online = everybody.map(_ => not happens(edit rng, plan.offline))
  for _ in 0..plan.visits {
    author = rng.below(everybody.size)
    work: Work = match town.pick_task(@crew.view(author).value, edit rng) {
      :job(steps) => :job(steps)
      :inspect(terminal) => :observation(@copper.observe(terminal))
      :order(order) => :order(order)
    }

    @visit(author, work, happens(edit rng, conditions.crashes))
    for _ in 0..ticks_per_visit {
      for edit state in is_online {
        if happens(edit rng, coverage_change) { state = not happens(edit rng, plan.offline) }
      }

      @crew.tick(everybody.filter(member => is_online[member]))
    }
  }
}

// A technician records a job first, and only touches the wires once the device shows that record.
fn Day.visit(edit self, author: Author, work: Work, crashes: Bool) {
  id = @try_to_record(author, work, crashes) catch _ {
    panic("work is planned from the view that judges it")
  }

  @confirmed[id else return] = work
  if work is :job(steps) { @copper.perform(steps) }
}

fn Day.try_to_record(edit self, author: Author, work: Work, crashes: Bool) -> Id? {
  if crashes {
    survivor = @crew.write_and_crash(author, work)
    @story.add(@narrator().tell_crash_during_save(author, work, survivor))
    return survivor
  }

  id = @crew.write(author, work)
  @story.add(@narrator().tell_record(id, work))
  id
}

// An observation can turn up a surprise that disputes another terminal, so this may take rounds.
fn Day.inspect_disputes(edit self) {
  loop {
    round = tracing.to_inspect(@district.plant, @crew.view(foreman).value)
    if round.is_empty() { return }
    for terminal in round {
      if @crew.view(foreman).is_disputed(terminal) {
        @visit(foreman, :observation(@copper.observe(terminal)), false)
      }
    }
  }
}

// Syncs everybody and reports what they see. Returns whether that passes the checks.
fn Day.review(edit self, occasion: Occasion) -> Bool {
  @crew.sync(@crew.everybody())
  view = @crew.view(foreman)
  @story.add(@narrator().tell_review(occasion, @crew.history(foreman), view.value))

  fault = @find_fault()
  @story.add(reports.tell_checks(fault))
  fault is none
}

fn Day.find_fault(edit self) -> Text? {
  merged = merging.plain_merge(@district.plant, @crew.history(foreman))
  for author, name in @district.technicians.listed {
    for id, work in @confirmed {
      history = @crew.history(author)
      if not history.has(id) or history.record(id).work != work {
        return "{name} doesn't have {@narrator().id_text(id)}"
      }
    }

    if @crew.view(author).value != merged { return "{name} sees something else" }
  }

  if @find_misjudged_line(merged) is some(message) { return message }

  terminal = try @copper.find_mistake(merged)
  "{@district.plant.name(terminal)} isn't disputed, but is really wired another way"
}

// A number that has a house and no trouble has to really reach it, and one that's called cut off or
// crossed really has to be.
fn Day.find_misjudged_line(self, view: View) -> Text? {
  plant = @district.plant
  for line in tracing.lines(plant, view) {
    number = line.route[0]
    house = view.orders.house_of(number) else continue
    end = @copper.end_of(number)
    is_right = match troubles.trouble_on(plant, view, line) {
      none => end == house
      some(:cut_off(_, stop)) => end == stop and plant.roles[end] != :house
      some(:crossed(_, reached)) => end == reached and plant.roles[end] == :house and end != house
      some(:contested | :unsure(_) | :unordered(_)) => true
    }

    if not is_right {
      return "the troubles are wrong about {plant.name(number)}, which really ends at {plant.name(end)}"
    }
  }

  none
}
