// The rules that each technician's device follows. A node holds only what's in memory, so a crash
// loses all of it, and the next one starts from the disk's snapshot and journal.
//
// Nodes sync by gossip: one says which records it has, and its peer sends each of the others. No
// message is acknowledged or retried, since the next round makes up for whatever was lost.
import ./checkpoints { Checkpoints }
import ./history { History, filed, is_version_of }
import ./journals { Journal }
import ./merging { is_merge }
import ./plant { Plant }
import ./records { Author, Id, Record, Version, Work }
import ./troubles { Cut }
import ./views { Reason, View }
import ./wiring { Step, Terminal }

// A record never changes, so all the nodes and messages that hold it can share one copy.
pub type Message = have(Version) | record(Frozen<Record>)

// Why a node doesn't record its technician's work.
pub type Refusal =
  | objection(Reason)  // The job would have to be set aside at once.
  | cuts_off(Cut)
  | house_taken(house: Terminal, by: Terminal)

pub type Node {
  pub readonly history: History,
  author: Author,
  pub readonly plant: Frozen<Plant>,
  // Records that arrived ahead of something that their author had.
  early: Map<Id, Frozen<Record>> = Map(),
  checkpoints: Checkpoints = Checkpoints.new(),
}
  claim @author < @history.chains.size
  // No view that's kept is stale, however late a record has arrived.
  claim @checkpoints.are_true_of(@plant.value, @history)
  // A running node never drops a record, or changes one.
  claim every method {
    every id: Id {
      if filed(old @history.chains, id) is some(record) { filed(@history.chains, id) == record }
    }
  }

// What a node had made of the first bytes of its journal, so that a restart needn't read those.
// The simulated disk holds this as a value, and replaces it all at once, as a rename would.
pub type Snapshot { pub readonly node: Node, journal_bytes: Size = 0 }

// A snapshot costs more as the history grows, so the next waits for the journal to grow by one part
// in this many.
const snapshot_ratio = 512

// What's on the disk of a device that has never run.
pub fn Snapshot.new(author: Author, crew_size: Size, plant: Frozen<Plant>) -> Snapshot {
  require author < crew_size

  Snapshot { node: Node { history: History.new(crew_size), author, plant } }
}

// Replaces the snapshot, if enough has been written or merged since it was taken.
pub fn Node.refresh_snapshot(self, edit snapshot: Snapshot, journal: Journal) {
  // A snapshot mustn't hold a record that a power cut could still take from the journal.
  proved require journal.unflushed_bytes() == 0

  new_bytes = journal.flushed_bytes - snapshot.journal_bytes
  is_due = new_bytes > snapshot.journal_bytes / snapshot_ratio
    or @checkpoints.kept_through() != snapshot.node.checkpoints.kept_through()
  if not is_due { return }

  node = Node { ..self, checkpoints: @checkpoints.without_latest() }
  snapshot = Snapshot { node, journal_bytes: journal.flushed_bytes }
}

pub fn Node.recover(snapshot: Snapshot, edit journal: Journal) -> Node {
  var node = snapshot.node
  for record in take journal.recover(snapshot.journal_bytes) { node.take_in(Frozen.of(record)) }
  node
}

pub fn Node.view(edit self) -> Frozen<View> {
  claim is_merge(result.value, @plant.value, @history) and identical(@history, old @history)

  @checkpoints.catch_up(@plant.value, @history)
}

// Records the technician's own work. Once this returns, the work is confirmed.
pub fn Node.write(edit self, work: Work, edit journal: Journal) -> Id {
  // If a peer heard of a record that a crash then lost, its id would be used again for another.
  claim before Node.adopt(_, _) { Journal.flush returned _ }
  claim if succeeds { Journal.append called and Journal.flush returned _ }

  // What's flushed is that very record.
  claim before Node.adopt(_, adopted) {
    Journal.append(record: adopted.value) called
      and after Journal.append(_, _) returned _ { Journal.flush returned _ }
  }

  claim if succeeds {
    result.author == @author
      and not (old @history).has(result)
      and filed(@history.chains, result) is some(record)
      and record.work == work
      and is_version_of(old @history.chains, record.seen)
  } else {
    identical(@history, old @history)
  }

  // It never records a job that it can see would cut a customer off.
  claim if succeeds and work is :job(steps) { keeps_service(@plant.value, old @history, steps) }

  if @refusal(work) is some(refusal) { fail refusal }

  record = Record { author: @author, seen: @history.version(), work }
  id = record.id()
  journal.append(record)
  journal.flush()
  proof history.own_work_is_ready(@history, record)
  @adopt(Frozen.of(record))
  id
}

// Whether a job cuts no number off from a house in its standing orders, going by these records.
pub spec fn keeps_service(plant: Plant, history: History, steps: [Step]) -> Bool {
  any view: View {
    is_merge(view, plant, history) and every cut: Cut { not troubles.cuts_off(view, steps, cut) }
  }
}

// Only a device refuses work. The merge never sets anything aside over an order.
fn Node.refusal(edit self, work: Work) -> Refusal? {
  claim if result is none and work is :job(steps) { keeps_service(@plant.value, @history, steps) }

  match work {
    :job(steps) => {
      view = @view()
      if view.objection(steps) is some(reason) { return :objection(reason) }
      :cuts_off(try troubles.first_cut(view.value, steps))
    }
    :observation(_) => none
    :order(order) => {
      house = try order.house
      :house_taken(house, try @view().orders.competitor(order.number, house))
    }
  }
}

pub fn Node.greeting(self) -> Message { :have(@history.version()) }

// Returns the replies to send back.
pub fn Node.receive(edit self, take message: Message, edit journal: Journal) -> List<Message> {
  match take message {
    :have(version) => @history.missing_from(version).map(id => Message.record(@history.record(id)))
    :record(record) => {
      if not @history.has(record.id()) and not @early.has(record.id()) {
        // This needs no flush, as its author can always send it again. It's written even if it's
        // early, or a node that crashes often could take forever to fill a long gap.
        journal.append(record.value)
        @take_in(record)
      }

      []
    }
  }
}

// Holds a record until it's ready, and adopts all those that now are.
fn Node.take_in(edit self, record: Frozen<Record>) {
  @early[record.id()] = record
  while @next_ready() is some(id) {
    @adopt(@early.swap_remove(id) else panic("a record that's ready is among the early ones"))
  }
}

fn Node.next_ready(self) -> Id? {
  for author, chain in @history.chains {
    id = Id { author, index: chain.size() }
    if @early.get(id) is some(record) and @history.is_ready_for(record.value) { return id }
  }

  none
}

fn Node.adopt(edit self, record: Frozen<Record>) {
  proved require @history.can_take(record.value)

  first_changed = @history.add(record)
  @checkpoints.go_back_before(@history, first_changed)
  proof checkpoints.earlier_ones_stay_true(@plant.value, old @history, @history, first_changed)
}
