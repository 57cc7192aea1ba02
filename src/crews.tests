import ./network { Faults }
import ./samples { ann, bob, connect, cy, district, first_of, ordered }

fn stormy_crew(seed: Int) -> Crew {
  faults = Faults { loss: 50, repeats: 30, max_delay: 6 }
  Crew.new(3, district(), Conditions { seed, faults, crashes: 20 })
}

test "three who claim one pair at once all come to see the same clash" (seed: Int) {
  var crew = stormy_crew(seed)
  for author in crew.everybody() { _ = crew.write(author, :job([connect(5, 6)])) }
  crew.sync(crew.everybody())

  expect crew.view(ann).set_aside.size == 3
  expect crew.view(ann) == crew.view(bob) and crew.view(bob) == crew.view(cy)
}

test "a sync only reaches its members, and a crash doesn't undo it" (seed: Int) {
  var crew = stormy_crew(seed)
  id = crew.write(ann, :job([connect(2, 5)]))
  crew.sync([ann, bob])
  crew.crash(bob)
  expect crew.history(bob).has(id) and not crew.history(cy).has(id)

  crew.sync([bob, cy])
  expect crew.history(cy).has(id)
}

test "a crash during a save keeps all of the job or none, and says which" {
  var kept = 0
  for seed in 0..300 {
    var crew = stormy_crew(seed)
    id = crew.write_and_crash(ann, :job([connect(2, 5), connect(5, 10)]))
    wiring = crew.view(ann).wiring
    expect wiring.is_bare(2) == (id is none) and wiring.is_bare(10) == (id is none)
    if id == first_of(ann) { kept += 1 }
  }

  expect 0 < kept < 300
}

// A node that has read all of a device's journal, and no snapshot.
fn Crew.reread(self, author: Author) -> Node {
  var journal = copy @devices[author].journal
  Node.recover(Snapshot.new(author, 3, @plant), edit journal)
}

test "a device that restarts from a snapshot knows just what its journal kept" (seed: Int) {
  var crew = stormy_crew(seed), rng = random.new(seed)
  for _ in 0..30 {
    writer = rng.below(3)
    work = samples.found(none, 5, rng.between(6, 7))
    if rng.chance(0.3) {
      _ = crew.write_and_crash(writer, work)
    } else {
      _ = crew.write(writer, work)
    }

    for _ in 0..rng.below(8) { crew.tick(crew.everybody()) }

    author = rng.below(3)
    _ = crew.view(author)
    crew.crash(author)
    var reread = crew.reread(author)
    expect crew.view(author) == reread.view() and crew.history(author) == reread.history
  }
}

test "a restart only has the end of a long journal to read" {
  var crew = stormy_crew(1)
  for _ in 0..2000 { _ = crew.write(ann, ordered(0, none)) }
  crew.sync([ann, bob])
  for author in [ann, bob] {
    expect crew.devices[author].snapshot.node.history.version().count(ann) > 1990
    crew.crash(author)
    expect crew.history(author).version().count(ann) == 2000
  }
}

test "a sync ends even if nearly everything is lost and every tick is a crash" {
  faults = Faults { loss: 90, repeats: 100, max_delay: 20 }
  var crew = Crew.new(3, district(), Conditions { seed: 1, faults, crashes: 100 })
  id = crew.write(ann, :job([connect(2, 5)]))
  crew.sync(crew.everybody())
  expect crew.history(bob).has(id) and crew.history(cy).has(id)
}

test "a slow network isn't flooded with copies" {
  faults = Faults { loss: 0, repeats: 0, max_delay: 100 }
  var crew = Crew.new(2, district(), Conditions { seed: 1, faults, crashes: 0 })
  _ = crew.write(ann, :job([connect(2, 5)]))
  crew.sync(crew.everybody())
  expect crew.network.counts.sent < 30
}
