import ./network { Faults }
import ./samples { ann, bob, connect, cy, district, first_of }

fn stormy_crew(seed: Int) -> Crew {
  faults = Faults { loss: 50, repeats: 30, max_delay: 6 }
  Crew.new(3, district(), Conditions { seed, faults, crashes: 20 })
}

test "three who claim one pair at once all come to see the same clash" (seed: Int) {
  var crew = stormy_crew(seed)
  for author in crew.everybody() { _ = crew.write(author, :job([connect(5, 6)])) }
  crew.sync(crew.everybody())

  expect crew.view(ann).set_aside.size == 3
  expect crew.view(ann) == crew.view(bob) and crew.view(bob) == crew.view(cy)
}

test "a sync only reaches its members, and a crash doesn't undo it" (seed: Int) {
  var crew = stormy_crew(seed)
  id = crew.write(ann, :job([connect(2, 5)]))
  crew.sync([ann, bob])
  crew.crash(bob)
  expect crew.history(bob).has(id) and not crew.history(cy).has(id)

  crew.sync([bob, cy])
  expect crew.history(cy).has(id)
}

test "a crash during a save keeps all of the job or none, and says which" {
  var kept = 0
  for seed in 0..300 {
    var crew = stormy_crew(seed)
    id = crew.write_and_crash(ann, :job([connect(2, 5), connect(5, 10)]))
    wiring = crew.view(ann).wiring
    expect wiring.is_bare(2) == (id is none) and wiring.is_bare(10) == (id is none)
    if id == first_of(ann) { kept += 1 }
  }

  expect 0 < kept < 300
}

test "a sync ends even if nearly everything is lost and every tick is a crash" {
  faults = Faults { loss: 90, repeats: 100, max_delay: 20 }
  var crew = Crew.new(3, district(), Conditions { seed: 1, faults, crashes: 100 })
  id = crew.write(ann, :job([connect(2, 5)]))
  crew.sync(crew.everybody())
  expect crew.history(bob).has(id) and crew.history(cy).has(id)
}

test "a slow network isn't flooded with copies" {
  faults = Faults { loss: 0, repeats: 0, max_delay: 100 }
  var crew = Crew.new(2, district(), Conditions { seed: 1, faults, crashes: 0 })
  _ = crew.write(ann, :job([connect(2, 5)]))
  crew.sync(crew.everybody())
  expect crew.network.counts.sent < 30
}
