import ./network { Faults }
import ./samples { ann, bob, connect, disconnect, ordered }

// Terminal 2 is a number with no line, and 5 is a spare pair.
fn quiet_day(has_orders: Bool = false) -> Day {
  faults = Faults { loss: 0, repeats: 0, max_delay: 1 }
  Day.new(Town.new(3, has_orders), 2, Conditions { seed: 1, faults, crashes: 0 })
}

test "the checks notice work that somebody lacks" {
  var day = quiet_day()
  day.visit(ann, :job([connect(2, 5)]), false)
  expect day.find_fault() == "bob doesn't have ann#1"
  expect day.review(:end_of_day)
}

test "the checks notice views that differ" {
  var day = quiet_day()
  _ = day.crew.write(bob, :job([connect(2, 5)]))
  expect day.find_fault() == "bob sees something else"
}

test "the checks notice a wire that nobody recorded, until it's observed" {
  var day = quiet_day()
  day.copper.perform([connect(2, 5)])
  expect not day.review(:end_of_day)
  expect day.story.contains(
    "Check failed: 555-0003 isn't disputed, but is really wired another way"
  )
  day.visit(bob, :observation(day.copper.observe(5)), false)
  expect day.review(:after_inspection)
}

// Terminal 0 serves the house 13, by way of the pairs 3 and 8. No line reaches the house 15.
test "the checks notice a number that has no trouble, but doesn't really reach its house" {
  var day = quiet_day(true)
  expect day.find_fault() is none
  day.copper.perform([disconnect(8, 13)])
  expect day.find_fault() == "the troubles are wrong about 555-0001, which really ends at street1/1"
}

test "the checks notice a number that's called crossed or cut off, but really works" {
  var day = quiet_day(true)
  day.visit(ann, ordered(0, 15), false)
  if each(false, true) { day.visit(ann, :job([disconnect(8, 13)]), false) }
  expect day.review(:end_of_day)
  day.copper.perform([connect(8, 15)])
  expect day.find_fault() == "the troubles are wrong about 555-0001, which really ends at house3"
}
