import ./days { Habits, any_day }
import ./records { Record }
import ./samples {
  ann, bob, connect, cy, disconnect, district, found, history_of, merged, ordered, written,
}
import ./scripts

fn printed(history: History, view: View) -> Text {
  var named = District { ..District.new(), plant: district() }
  for name in ["ann", "bob", "cy"] { expect named.technicians.add(name) is not none }
  Narrator.new(named).report(history, view)
}

fn report_on(records: [Record]) -> Text { printed(history_of(records), merged(records)) }

test "a report says which lines each record puts in doubt" {
  expect report_on([
    written(ann, [0, 0, 0], :job([disconnect(3, 8), connect(3, 5), connect(5, 8)])),
    written(bob, [0, 0, 0], :job([connect(2, 5)])),
    written(bob, [0, 1, 0], :job([connect(5, 6)])),
  ]) == """
    Lines:
      uncertain  0101 > elm/1? > mill?
      certain    0102 > elm/2 > forge
      uncertain  0103? > (open)
    Set aside:
      ann#1  disconnect elm/1 mill, connect elm/1 elm/3 mill
             clashes with bob#1; puts 0101 in doubt
      bob#1  connect 0103 elm/3
             clashes with ann#1; puts 0103 in doubt
      bob#2  connect elm/3 elm/4
             clashes with ann#1; puts no line in doubt
    Inspect:
      0103   because of bob#1
      elm/1  because of ann#1
      elm/3  because of ann#1, bob#1, bob#2
      elm/4  because of bob#2
      mill   because of ann#1
    Spare:
      elm/5

    """
}

test "a report says when a conflict has been settled" {
  expect report_on([
    written(ann, [0, 0, 0], :job([connect(2, 5)])),
    written(bob, [0, 0, 0], found(none, 5, none)),
    written(cy, [1, 1, 0], found(2, 5, none)),
  ]) == """
    Lines:
      certain  0101 > elm/1 > mill
      certain  0102 > elm/2 > forge
      certain  0103 > elm/3 > (open)
    Set aside:
      ann#1  connect 0103 elm/3
             clashes with bob#1; settled by inspection
      bob#1  observe elm/3 from nothing to nothing
             clashes with ann#1; settled by inspection
    Inspect: none
    Spare:
      elm/4 elm/5

    """
}

test "a contest lists its orders as they're merged, and an uncertain line isn't called unordered" {
  report = report_on([
    written(ann, [0, 0, 0], :job([connect(1, 5)])),
    written(ann, [1, 0, 0], ordered(0, 8)),
    written(bob, [0, 0, 0], ordered(0, none)),
    written(cy, [0, 0, 0], ordered(0, 8)),
  ])

  expect report.cut_text("Set aside:").0 == """
    Lines:
      certain    0101 > elm/1 > mill
      uncertain  0102? > elm/2 > forge
      certain    0103 > (open)
    Troubles:
      contested  0101  nothing by bob#1, mill by cy#1, mill by ann#2

    """
}

test "no word that a report adds to a route can be a name" {
  // This leaves one line complete, one disputed and one that stops short.
  report = report_on([written(ann, [0, 0, 0], :job([connect(1, 5)]))])
  plant = district()
  names = plant.terminals().map(terminal => plant.name(terminal))
  var added = Set<Text>()
  for row in report.lines()[1..4] {
    for word in row.words().list()[1..] {
      if not names.has(word) { added.add(word) }
    }
  }

  expect added.size >= 3
  keyword = each("technicians", "exchange", "pairs", "houses")
  expect added.keys().filter(word => is_accepted("{keyword} {word}")) == []
}

fn is_accepted(script: Str) -> Bool {
  _ = scripts.parse(script) catch _ { return false }
  true
}

test "the printed report never calls a disputed terminal spare, or its line certain" (seed: Int) {
  var day = any_day(seed, each(Habits.all))
  view = day.crew.view(0).value
  plant = day.plant
  report = printed(day.crew.history(0), view)
  rows = report.lines()[1..4].map(row => row.words().list())
  (_, some(lists)) = report.cut_text("Inspect:") else panic("a report says what to inspect")
  (inspect, some(spare)) = lists.cut_text("Spare:") else panic("a report lists the spares")

  for row in rows {
    expect (row[0] == "uncertain") == row.any(stop => stop.ends_with("?"))
  }

  for terminal in plant.terminals() {
    name = plant.name(terminal)
    is_disputed = view.is_disputed(terminal)
    expect inspect.contains(name) == is_disputed
    if is_disputed {
      expect not spare.contains(name) and not rows.any(row => row.has(name))
    }
  }
}

test "the printed report puts no pair in two places, and loses none once all is inspected" (
  seed: Int,
) {
  var day = any_day(seed, each(Habits.all))
  if each(false, true) { day.inspect_until_settled(seed) }
  view = day.crew.view(0).value
  report = printed(day.crew.history(0), view)
  (lines, _) = report.cut_text("Set aside:")
  (_, some(offers)) = report.cut_text("Spare:") else panic("a report lists the spares")

  var listed = List<Text>()
  for row in (lines + offers).lines() {
    var words = row.words().list()
    is_ring = row.contains(" > ") and words.first() == words.last()
    if is_ring { words.truncate(words.size - 1) }
    for word in words { listed.push(word) }
  }

  for pair in 3..8 {
    mentions = listed.count(word => word == day.plant.name(pair))
    expect if view.doubts.is_empty() { mentions == 1 } else { mentions <= 1 }
  }
}
