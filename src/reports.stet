// Puts views, records and reasons into words.
part telling

import unicode
import ./crews { Crew }
import ./dead_runs
import ./districts { District }
import ./history { History }
import ./naming { dispute_mark, leads_to, nothing, open_end }
import ./nodes { Refusal }
import ./orders { Standing }
import ./plant { Plant }
import ./records { Author, Id, Work }
import ./tracing { Line }
import ./troubles
import ./views { Reason, View }
import ./wiring { Step, Terminal }

// Describes what happens in a district, by the names of its terminals and technicians.
pub type Narrator { plant: read Plant, technicians: [Text] }

pub fn Narrator.new(district: District) -> Narrator {
  Narrator { plant: district.plant, technicians: district.technicians.listed }
}

pub fn Narrator.id_text(self, id: Id) -> Text { "{@technicians[id.author]}#{id.index + 1}" }

// Writes work as a script does, with consecutive steps joined into routes.
pub fn Narrator.work_text(self, work: Work) -> Text {
  match work {
    :job(steps) => @steps_text(steps)
    :observation(seen) =>
      "observe {@plant.name(seen.terminal)} from {@end_text(seen.from)} to {@end_text(seen.to)}"
    :order(order) => "order {@plant.name(order.number)} to {@end_text(order.house)}"
  }
}

fn Narrator.end_text(self, end: Terminal?) -> Str { @plant.name(end else return nothing) }

fn Narrator.steps_text(self, steps: [Step]) -> Text {
  var text = ""
  for at, step in steps {
    continues = at > 0
      and steps[at - 1].action == step.action
      and steps[at - 1].connection.to == step.connection.from
    if not continues {
      if at > 0 { text.add(", ") }
      text.add("{step.action.name} {@plant.name(step.connection.from)}")
    }

    text.add(" {@plant.name(step.connection.to)}")
  }

  text
}

fn Narrator.reason_text(self, reason: Reason) -> Text {
  match reason {
    :clashes_with(id) => "clashes with {@id_text(id)}"
    :depends_on(id, terminal) =>
      "uses {@plant.name(terminal)}, which {@id_text(id)} left in dispute"
    :misfit(step) => match step.action {
      :connect => "can't {@steps_text([step])}, as one of those sides is in use"
      :disconnect => "can't {@steps_text([step])}, as they aren't connected"
    }
  }
}

// The lines, their troubles if there are any orders, the records that were set aside, the terminals
// to inspect, the spare pairs and any that would be spare once cleared.
pub fn Narrator.report(self, history: History, view: View) -> Text {
  lines = tracing.lines(@plant, view)
  spares = tracing.spares(@plant, view).map(terminal => @plant.name(terminal))
  section("Lines", lines.map(line => @line_row(line, view)))
    + @troubles_section(view, lines)
    + section("Set aside", @set_aside_rows(history, view, lines))
    + section(
      "Inspect",
      tracing.to_inspect(@plant, view).map(terminal => @inspect_row(terminal, view)),
    )
    + section("Spare", spares.chunks(8).map(names => [names.join(" ")]))
    + @dead_runs_section(view)
}

fn section(title: Str, rows: [List<Text>]) -> Text {
  if rows.is_empty() { return "{title}: none\n" }
  var text = "{title}:\n"
  for row in unicode.format_table(rows, []).lines() { text.add("  {row}\n") }
  text
}

fn Narrator.line_row(self, line: Line, view: View) -> List<Text> {
  var stops = line.route.map(
    terminal => "{@plant.name(terminal)}{if view.is_disputed(terminal) { dispute_mark } else { "" }}"
  )
  if @plant.roles[line.end()] != :house { stops.push(open_end) }
  [if line.is_uncertain { "uncertain" } else { "certain" }, stops.join(" {leads_to} ")]
}

fn Narrator.dead_runs_section(self, view: View) -> Text {
  runs = dead_runs.offered(@plant, view)
  if runs.is_empty() { return "" }
  section("Spare once cleared", runs.map(run => @run_row(run)))
}

fn Narrator.run_row(self, run: [Terminal]) -> List<Text> {
  [run.map(terminal => @plant.name(terminal)).join(" {leads_to} ")]
}

fn Narrator.troubles_section(self, view: View, lines: [Line]) -> Text {
  if view.orders.is_empty() { return "" }
  section("Troubles", lines.filter_map(line => @trouble_row(line, view)))
}

fn Narrator.trouble_row(self, line: Line, view: View) -> List<Text>? {
  number = line.route[0]
  name = @plant.name(number)
  match try troubles.trouble_on(@plant, view, line) {
    :contested => [
      "contested",
      name,
      view.orders.standing(number).map(order => @standing_text(order)).join(", "),
    ]
    :unsure(house) => ["unsure", name, "should reach {@plant.name(house)}"]
    :cut_off(house, stop) => [
      "cut off",
      name,
      "should reach {@plant.name(house)}, stops at {@plant.name(stop)}",
    ]
    :crossed(house, reached) => [
      "crossed",
      name,
      "should reach {@plant.name(house)}, reaches {@plant.name(reached)}",
    ]
    :unordered(reached) => ["unordered", name, "reaches {@plant.name(reached)}"]
  }
}

// One of a contest's orders. That can't be a `serves` line, since any order for its number replaces
// it, and until then every device refuses to order its house for another.
fn Narrator.standing_text(self, order: Standing) -> Text {
  id = order.id else panic("a serves line is never contested")
  "{@end_text(order.house)} by {@id_text(id)}"
}

fn Narrator.inspect_row(self, terminal: Terminal, view: View) -> List<Text> {
  [@plant.name(terminal), "because of " + view.causes(terminal).map(id => @id_text(id)).join(", ")]
}

// Two rows for each record: what it said, and then why it was set aside and what that leaves.
fn Narrator.set_aside_rows(self, history: History, view: View, lines: [Line]) -> List<List<Text>> {
  doubted = tracing.lines_in_doubt(view, lines)
  var rows = List<List<Text>>()
  for id, reason in view.set_aside {
    effect = match doubted.get(id) {
      none => "settled by inspection"
      some([]) => "puts no line in doubt"
      some(starts) => "puts {starts.map(start => @plant.name(start)).join(", ")} in doubt"
    }

    rows.push([@id_text(id), @work_text(history.record(id).work)])
    rows.push(["", "{@reason_text(reason)}; {effect}"])
  }

  rows
}
