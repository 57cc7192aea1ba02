// Runs a node for each technician on the simulated network, and crashes them. All the chance in it
// comes from one seed.
import random { Rng }
import ./history { History }
import ./journals { Journal, PowerCut }
import ./merging
import ./network { Network, Packet, Percent, happens }
import ./nodes { Node, Snapshot }
import ./plant { Plant }
import ./records { Author, Id, Work }
import ./views { View }

// `crashes` is the chance that a device crashes in one tick.
pub data Conditions { seed: Int, faults: network.Faults, crashes: Percent }

// The chance in each tick that a device's system writes its journal out unasked.
const write_back: Percent = 25

// The node is a device's memory, and the rest is its disk.
data Device { node: Node, journal: Journal, snapshot: Snapshot }

pub type Crew {
  devices: List<Device>,
  plant: Frozen<Plant>,
  crash_chance: Percent,
  rng: Rng,
  pub readonly network: Network,
  pub readonly crashes: Int = 0,
}
  claim every device in @devices {
    identical(device.node.plant, @plant) and identical(device.snapshot.node.plant, @plant)
  }

pub fn Crew.new(size: Size, take plant: Plant, conditions: Conditions) -> Crew {
  shared_plant = Frozen.of(plant)
  devices = List.filled_by(size, author => {
    var journal = Journal.new()
    snapshot = Snapshot.new(author, size, shared_plant)
    node = Node.recover(snapshot, edit journal)
    Device { node, journal, snapshot }
  })

  Crew {
    devices,
    plant: shared_plant,
    crash_chance: conditions.crashes,
    rng: random.stream(conditions.seed, 0),
    network: Network.new(conditions.faults, random.stream(conditions.seed, 1)),
  }
}

pub fn Crew.everybody(self) -> List<Author> { List.filled_by(@devices.size, author => author) }

pub fn Crew.history(self, author: Author) -> read History { @devices[author].node.history }

pub fn Crew.view(edit self, author: Author) -> Frozen<View> {
  claim merging.is_merge(result.value, @plant.value, @history(author))

  @devices[author].node.view()
}

pub fn Crew.write(edit self, author: Author, work: Work) -> Id {
  edit device = @devices[author]
  id = device.node.write(work, edit device.journal) catch PowerCut(_) { panic("the power is on") }

  // The node has flushed the record already, so this is only for the snapshot. Without it, a device
  // that's been working offline would have all of that work to read again after a crash.
  @flush_and_snapshot(author)
  id
}

// Crashes a device while it's saving some work. Returns the record's id if it survived.
pub fn Crew.write_and_crash(edit self, author: Author, work: Work) -> Id? {
  edit device = @devices[author]
  id = Id { author, index: device.node.history.chains[author].size() }
  device.journal.start_failing()
  {
    _ = device.node.write(work, edit device.journal)
  } catch e {
    @crash(author)
    match e {
      PowerCut(_) => return if @history(author).has(id) { id } else { none }
      nodes.Refusal(refusal) => fail refusal
    }
  }

  panic("a save can't finish while the power is going")
}

// Cuts a device's power, and starts it again.
pub fn Crew.crash(edit self, author: Author) {
  @crashes += 1
  edit device = @devices[author]
  device.journal.cut_power(@rng.between(0, device.journal.unflushed_bytes()))
  device.node = Node.recover(device.snapshot, edit device.journal)
}

// Runs one tick, in which only the technicians who are `online` can reach each other.
pub fn Crew.tick(edit self, online: [Author]) {
  for at, from in online {
    // A node greets about once in each round trip. Any faster, and a slow network would fill up
    // with copies of the same replies.
    if online.size < 2 or @rng.below(@network.faults.max_delay) != 0 { continue }
    to = online[(at + @rng.between(1, online.size - 1)) % online.size]
    @network.send(Packet { from, to, message: @devices[from].node.greeting() })
  }

  for packet in take @network.tick() {
    Packet { from, to, message } = take packet
    if not online.has(from) or not online.has(to) { continue }
    edit device = @devices[to]
    for reply in take device.node.receive(message, edit device.journal) {
      @network.send(Packet { from: to, to: from, message: reply })
    }
  }

  for author in online {
    if happens(edit @rng, write_back) { @flush_and_snapshot(author) }
    if happens(edit @rng, @crash_chance) { @crash(author) }
  }
}

fn Crew.flush_and_snapshot(edit self, author: Author) {
  edit device = @devices[author]
  device.journal.flush() catch PowerCut(_) { panic("the power is on") }
  device.node.refresh_snapshot(edit device.snapshot, device.journal)
}

// Runs until these technicians have the same records, and have saved them.
pub fn Crew.sync(edit self, members: [Author]) {
  while not @have_same_records(members) { @tick(members) }
  for author in members { @flush_and_snapshot(author) }
}

fn Crew.have_same_records(self, members: [Author]) -> Bool {
  version = @history(members.first() else return true).version()
  members.all(author => @history(author).version() == version)
}
