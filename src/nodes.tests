import ./journals { PowerCut }
import ./samples { ann, bob, connect, cy, disconnect, district, first_of, found, ordered }

data Device { node: Node, journal: Journal }

fn boot(author: Author, take journal: Journal = Journal.new()) -> Device {
  node = Node.recover(Snapshot.new(author, 3, Frozen.of(district())), edit journal)
  Device { node, journal }
}

fn Device.write(edit self, work: Work) -> ignorable Id { @node.write(work, edit @journal) }

fn Device.receive(edit self, message: Message) -> ignorable List<Message> {
  @node.receive(message, edit @journal)
}

fn Device.pull(edit self, edit peer: Device) {
  for reply in peer.receive(@node.greeting()) { @receive(reply) }
}

fn Device.crash(edit self) {
  @journal.cut_power(0)
  self = boot(@node.author, @journal)
}

test "records that come late, backward or twice are each taken once, in order" {
  var first = boot(ann), second = boot(bob)
  first.write(:job([connect(2, 5)]))
  first.write(:job([connect(5, 10)]))
  replies = first.receive(second.node.greeting())

  second.receive(replies[1])
  expect second.node.history.version().counts == [0, 0, 0]
  for at in [1, 0, 0, 1] { second.receive(replies[at]) }
  expect second.node.history == first.node.history and second.node.early.is_empty()
  expect first.receive(second.node.greeting()) == []
}

test "a node passes on other people's records" {
  var first = boot(ann), second = boot(bob), third = boot(cy)
  first.write(:job([connect(2, 5)]))
  second.pull(edit first)
  third.pull(edit second)
  expect third.node.view() == first.node.view()
}

test "a job that doesn't fit, or uses a disputed pair, is refused until somebody looks" {
  var first = boot(ann), second = boot(bob)
  expect first.write(:job([disconnect(2, 5)])) fails :objection(:misfit(_))
  expect first.write(:job([connect(2, 5)])) == first_of(ann)
  second.write(:job([connect(5, 10)]))
  first.pull(edit second)
  expect first.write(:job([connect(5, 6)])) fails :objection(:depends_on(_, 5))
  first.write(found(2, 5, none))
  expect first.write(:job([connect(5, 6)])) succeeds
}

test "an order is refused for the first other number that has its house on order" {
  var first = boot(ann), second = boot(bob)
  first.write(ordered(2, 10))
  second.write(ordered(1, 10))
  expect first.write(ordered(2, 10)) succeeds
  first.pull(edit second)
  expect first.write(ordered(0, 10)) fails :house_taken(10, 1)
  expect first.write(ordered(1, 10)) fails :house_taken(10, 2)
  first.write(ordered(2, none))
  expect first.write(ordered(1, 10)) succeeds
}

test "a crash keeps confirmed work and what it was built on, and the rest is fetched again" {
  var first = boot(ann), second = boot(bob)
  second.write(:job([connect(2, 5)]))
  first.pull(edit second)
  first.write(:job([connect(5, 6)]))
  second.write(:job([connect(7, 10)]))
  first.pull(edit second)

  first.crash()
  expect first.node.history.version().counts == [1, 1, 0]
  first.pull(edit second)
  expect first.node.history.version().counts == [1, 2, 0]
}

test "a record that came early outlives a crash once it's on disk" {
  var first = boot(ann), second = boot(bob)
  first.write(:job([connect(2, 5)]))
  first.write(:job([connect(5, 10)]))
  replies = first.receive(second.node.greeting())

  second.receive(replies[1])
  second.journal.flush()
  second.crash()
  second.receive(replies[0])
  expect second.node.history == first.node.history
}

test "a snapshot keeps an early record, and none that came after the last flush" {
  var first = boot(ann), second = boot(bob), snapshot = Snapshot.new(bob, 3, Frozen.of(district()))
  for number in 0..3 { first.write(ordered(number, none)) }
  replies = first.receive(second.node.greeting())

  second.receive(replies[1])
  second.journal.flush()
  second.node.refresh_snapshot(edit snapshot, second.journal)
  expect snapshot.node.early.size == 1
  second.receive(replies[0])
  second.journal.flush()
  second.receive(replies[2])

  second.journal.cut_power(second.journal.unflushed_bytes() - 1)
  expect Node.recover(snapshot, edit second.journal).history.version().counts == [2, 0, 0]
}

test "a new checkpoint is saved even if the journal hasn't grown, so that it outlives a crash" {
  var device = boot(ann), snapshot = Snapshot.new(ann, 3, Frozen.of(district()))
  id = device.write(:job([connect(2, 5)]))
  device.node.refresh_snapshot(edit snapshot, device.journal)
  _ = device.node.view()
  device.node.refresh_snapshot(edit snapshot, device.journal)
  expect Node.recover(snapshot, edit device.journal).checkpoints.kept_through() == id
}

test "nobody hears of a job whose save didn't finish" {
  var first = boot(ann), second = boot(bob)
  first.journal.start_failing()
  expect first.write(:job([connect(2, 5)])) fails PowerCut {}
  expect first.receive(second.node.greeting()) == []
}
