import ./records { Version }

// Sends 200 packets, and lists their numbers as they arrive.
fn arrivals(faults: Faults) -> List<Int> {
  var network = Network.new(faults, random.new(1)), numbers = List<Int>()
  for from in 0..200 {
    network.send(Packet { from, to: 0, message: :have(Version { counts: [] }) })
  }

  for _ in 0..faults.max_delay {
    for packet in network.tick() { numbers.push(packet.from) }
  }

  expect network.in_flight.is_empty()
  expect numbers.size == network.counts.sent - network.counts.lost + network.counts.repeated
  numbers
}

test "with no faults, each packet arrives once and in order" {
  expect arrivals(Faults { loss: 0, repeats: 0, max_delay: 1 }) == List.filled_by(200, at => at)
}

test "packets are lost, repeated and reordered" {
  expect 70 < arrivals(Faults { loss: 50, repeats: 0, max_delay: 1 }).size < 130
  expect arrivals(Faults { loss: 0, repeats: 100, max_delay: 1 }).size == 400
  delayed = arrivals(Faults { loss: 0, repeats: 0, max_delay: 5 })
  expect not delayed.is_sorted() and delayed.sorted() == List.filled_by(200, at => at)
}
