// Keeps a node's merge up to date as its history grows. A record that arrives late can change the
// merge from some point on, so this keeps a few earlier views, and goes back to one from before
// there.
import ./history as histories { History, is_after }
import ./merging { is_merge, is_merge_through }
import ./plant { Plant }
import ./records { Id }
import ./views { View }

// Merging one step takes about as long as copying this many of a view's entries.
const entries_per_step = 16

// The merge of the records as far as `last`, or of none.
data Checkpoint {
  view: Frozen<View>,
  last: Id? = none,
  // How many checkpoints were kept on the way here, and how many steps were merged since.
  number: Size = 0,
  steps: Size = 0,
}

// `kept` follows the merge's sequence, and `latest` is at least as far on as those.
pub type Checkpoints { kept: List<Checkpoint> = [], latest: Checkpoint? = none }

pub spec fn Checkpoints.are_true_of(self, plant: Plant, history: History) -> Bool {
  (every checkpoint in @kept { checkpoint.is_true_of(plant, history) })
    and if @latest is some(latest) { latest.is_true_of(plant, history) } else { true }
}

spec fn Checkpoint.is_true_of(self, plant: Plant, history: History) -> Bool {
  is_merge_through(@view.value, plant, history, @last)
}

pub fn Checkpoints.new() -> Checkpoints { Checkpoints {} }

// Merges the records that come after the last checkpoint, and returns the view of them all.
pub fn Checkpoints.catch_up(edit self, plant: Plant, history: History) -> Frozen<View> {
  proved require @are_true_of(plant, history)
  claim @are_true_of(plant, history) and is_merge(result.value, plant, history)

  proof merging.merge_starts(plant, history)
  var latest = @latest.take() else @last_kept(plant)
  spec start = latest.last
  rest = history.sequence_after(latest.last)
  for at, id in rest {
    invariant @are_true_of(plant, history) and latest.is_true_of(plant, history)
    invariant latest.last == if at == 0 { start } else { rest[at - 1] }

    latest.add(plant, history, id)

    // A checkpoint costs a copy of the view, so it has to save at least that much merging.
    if latest.steps > (plant.roles.size + latest.view.set_aside.size) / entries_per_step {
      @keep(edit latest)
    }
  }

  proof merging.merge_ends(latest.view.value, plant, history, latest.last)
  @latest = latest
  latest.view
}

fn Checkpoints.last_kept(self, plant: Plant) -> Checkpoint {
  @kept.last() else Checkpoint { view: Frozen.of(View.new(plant)) }
}

fn Checkpoint.add(edit self, plant: Plant, history: History, id: Id) {
  proved require @is_true_of(plant, history), merging.is_next(history, id, @last)
  claim @is_true_of(plant, history) and @last == id

  proof merging.merge_extends(@view.value, plant, history, @last, id)
  record = history.record(id)
  @view.edit_value(view => view.add(plant, record.value, history.rivals.get(id)))
  @last = id
  @steps += if record.work is :job(steps) { steps.size } else { 1 }
}

// A checkpoint replaces the one whose number ends in as many zero bits. That leaves one for each
// power of two, so they're further apart the older they are.
fn Checkpoints.keep(edit self, edit checkpoint: Checkpoint) {
  checkpoint.number += 1
  checkpoint.steps = 0
  @kept.retain(other => other.number.trailing_zeros() != checkpoint.number.trailing_zeros())
  @kept.push(checkpoint)
}

// Drops the checkpoints that have merged as far as a record.
pub fn Checkpoints.go_back_before(edit self, history: History, id: Id) {
  @kept.retain(checkpoint => history.comes_after(id, checkpoint.last))
  if @latest is some(latest) and not history.comes_after(id, latest.last) { @latest = none }
}

// A checkpoint stays true if it stops short of the first record that has changed.
pub proof fn earlier_ones_stay_true(plant: Plant, earlier: History, later: History, first: Id) {
  require histories.agree_before(earlier, later, first)

  claim every checkpoint: Checkpoint {
    if checkpoint.is_true_of(plant, earlier) and is_after(later.chains, first, checkpoint.last) {
      checkpoint.is_true_of(plant, later)
    }
  } by {
    merging.merge_stands(checkpoint.view.value, plant, earlier, later, checkpoint.last, first)
  }
}

// The last record that a kept checkpoint has merged.
pub fn Checkpoints.kept_through(self) -> Id? { (try @kept.last()).last }

// The latest view is changed in place, so sharing it would cost a copy at the next record.
pub fn Checkpoints.without_latest(self) -> Checkpoints { Checkpoints { kept: @kept } }
