import ./records { Record, Work }
import ./samples { ann, bob, connect, disconnect, district, found, ordered, written }

data Merger { plant: Plant, history: History, checkpoints: Checkpoints }

fn Merger.new() -> Merger {
  Merger { plant: district(), history: History.new(3), checkpoints: Checkpoints.new() }
}

fn Merger.add(edit self, record: Record) {
  first_changed = @history.add(Frozen.of(record))
  @checkpoints.go_back_before(@history, first_changed)
}

// Reports and simulated days depend on the order of these two maps, which `==` ignores.
fn Merger.check(edit self) {
  view = @checkpoints.catch_up(@plant, @history).value
  fresh = merging.plain_merge(@plant, @history)
  expect view == fresh
  expect view.set_aside.keys() == fresh.set_aside.keys()
    and view.doubts.keys() == fresh.doubts.keys()
}

fn Merger.work_alone(edit self, jobs: Size) {
  for done in 0..jobs {
    @add(written(ann, [done, 0, 0], :job([
      if done % 2 == 0 { connect(5, 6) } else { disconnect(5, 6) },
    ])))
  }

  @check()
}

test "a late record is merged as if it had been there all along, whatever it clashes with" {
  var merger = Merger.new()
  merger.work_alone(40)
  work: Work =
    each(Work.job([connect(2, 7)]), Work.job([connect(2, 5)]), found(none, 6, 7), ordered(0, 8))
  merger.add(written(bob, [each(0..=40), 0, 0], work))
  merger.check()
}

test "a record that's merged last still sets aside the very first, if they clash" {
  var merger = Merger.new()
  merger.add(written(bob, [0, 0, 0], :job([connect(2, 7)])))
  merger.work_alone(40)
  merger.add(written(ann, [40, 0, 0], :job([connect(7, 10)])))
  merger.check()
}

test "few checkpoints are kept, and a late record only costs in proportion to how late it is" {
  var merger = Merger.new()
  jobs = each(255, 256, 300)
  merger.work_alone(jobs)
  expect merger.checkpoints.kept.size <= 9

  missed = each(1, 2, 7, 30)
  merger.add(written(bob, [jobs - missed, 0, 0], :job([connect(2, 7)])))
  restart = merger.checkpoints.last_kept(merger.plant)
  expect merger.history.sequence_after(restart.last).size <= 4 * missed
}
