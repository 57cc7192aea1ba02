// Reads a script, which describes a district and then what its technicians do. README.md has the
// syntax.
import ./districts { District }
import ./naming { BadName, check_name, nothing }
import ./plant { Plant, PlantError, Role }
import ./records { Author, Observation, Work }
import ./wiring { Action, Step, Terminal }

pub type Event =
  | write(Author, Work)
  | write_and_crash(Author, Work)
  | sync(List<Author>)
  | crash(Author)
  | show(Author)

pub data Script { district: District, events: List<Event> }

pub data ScriptError { line_number: Int, message: Text }

data Mistake { message: Text }

pub fn parse(text: Str) -> Script {
  var script = Script { district: District.new(), events: [] }

  // `lines` doesn't end a line at a CR that has no LF after it.
  for index, line in text.lines().flat_map(part => part.split('\r').list()) {
    script.read_line(line) catch e {
      message = match e {
        Mistake(mistake) => mistake.message
        BadName(error) => error.text()
        PlantError(error) => error.text()
      }

      fail ScriptError { line_number: index + 1, message }
    }
  }

  script
}

fn Script.read_line(edit self, line: Str) {
  spaced = without_comment(line).replace(",", " , ")
  words = spaced.words().list()
  match words {
    [] => {}
    ["technicians" | "exchange" | "pairs" | "houses" | "wired" | "serves", ..]
        if not @events.is_empty() => {
      fail Mistake { message: "the district has to be described before anything happens in it" }
    }
    ["technicians", _, ..] => for name in words[1..] { add_technician(edit @district, name) }
    ["exchange", _, ..] => add_terminals(edit @district.plant, words[1..], :exchange)
    ["pairs", _, ..] => add_terminals(edit @district.plant, words[1..], :pair)
    ["houses", _, ..] => add_terminals(edit @district.plant, words[1..], :house)
    ["wired", ..] => @district.plant.wire(read_route(@district.plant, words[1..]))
    ["serves", number, house] =>
      @district.plant.serve(@district.plant.find(number), @district.plant.find(house))
    else => @events.push(read_event(@district, words))
  }
}

// A # that's part of a word starts no comment, or a name like flat#2 would hide the rest of a job.
fn without_comment(line: Str) -> Str {
  (code, some(_)) = line.cut('#') else return line
  if code.bytes.last() is some(byte) and not byte.is_space() {
    fail Mistake { message: "# can't be in a name, and a comment needs a space before it" }
  }

  code
}

fn add_technician(edit district: District, name: Str) {
  check_name(name)
  if district.technicians.add(name) is none {
    fail Mistake { message: "there's already a technician named {name}" }
  }
}

fn add_terminals(edit plant: Plant, names: [Str], role: Role) {
  for name in names {
    check_name(name)
    plant.add(name, role)
  }
}

fn read_event(district: District, words: [Str]) -> Event {
  match words {
    ["job" | "observe" | "order", name, ..] =>
      :write(find_technician(district, name), read_work(district.plant, words))
    ["crash", "during", "job" | "observe" | "order", name, ..] => {
      :write_and_crash(find_technician(district, name), read_work(district.plant, words[2..]))
    }
    ["sync"] => :sync(List.filled_by(district.technicians.listed.size, author => author))
    ["sync", ..] => {
      members = Set.of(words[1..].map(name => find_technician(district, name)))
      if members.size < 2 { fail Mistake { message: "it takes two technicians to sync" } }
      :sync(members.into_list())
    }
    ["crash", name] => :crash(find_technician(district, name))
    ["show", name] => :show(find_technician(district, name))
    else => fail Mistake { message: expected_after(words[0]) }
  }
}

table expected_after(first_word: Str) -> Str {
  "technicians" or "exchange" or "pairs" or "houses" => "expected at least one name"
  "serves"  => "expected serves NUMBER HOUSE"
  "job"     => "expected job WHO connect|disconnect ROUTE, ..."
  "observe" => "expected observe WHO TERMINAL from TERMINAL|nothing to TERMINAL|nothing"
  "order"   => "expected order WHO NUMBER to HOUSE|nothing"
  "crash"   => "expected crash WHO, or crash during and then a job, an observation or an order"
  "show"    => "expected show WHO"
  else      => "expected technicians, exchange, pairs, houses, wired, serves, job, observe, order, sync, crash or show"
}

fn find_technician(district: District, name: Str) -> Author {
  district.technicians.find(name)
    else fail Mistake { message: "there's no technician named {name}" }
}

fn read_work(plant: Plant, words: [Str]) -> Work {
  match words {
    ["job", _, ..] =>
      :job(words[2..].split_where(word => word == ",").flat_map(part => read_steps(plant, part)))
    ["observe", _, name, "from", from, "to", to] =>
      :observation(read_observation(plant, from, name, to))
    ["order", _, number, "to", house] => :order(
      plant.order(plant.find(number), if house == nothing { none } else { plant.find(house) })
    )
    else => fail Mistake { message: expected_after(words[0]) }
  }
}

fn read_steps(plant: Plant, words: [Str]) -> List<Step> {
  action = Action.from_name(words.first() else "")
    else fail Mistake { message: expected_after("job") }
  plant.steps(action, read_route(plant, words[1..]))
}

fn read_route(plant: Plant, names: [Str]) -> List<Terminal> {
  if names.size < 2 {
    fail Mistake { message: "a route needs at least two terminals" }
  }

  names.map(name => plant.find(name))
}

fn read_observation(plant: Plant, from_name: Str, name: Str, to_name: Str) -> Observation {
  terminal = plant.find(name)
  from = if from_name == nothing {
    none
  } else {
    plant.connection(plant.find(from_name), terminal).from
  }

  to = if to_name == nothing { none } else { plant.connection(terminal, plant.find(to_name)).to }
  Observation { terminal, from, to }
}
