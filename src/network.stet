// A simulated network that loses, repeats, delays and so reorders messages.
import random { Rng }
import ./nodes { Message }
import ./records { Author }

// At 100, nothing would ever arrive.
pub type Loss = Int where 0 <= it <= 99, "has to be from 0 to 99"
pub type Percent = Int where 0 <= it <= 100, "has to be from 0 to 100"

// Every tick is simulated, so a sync takes time in proportion to this.
pub type Delay = Int where 1 <= it <= 100, "has to be from 1 to 100"

pub data Faults { loss: Loss, repeats: Percent, max_delay: Delay }

pub data Packet { from: Author, to: Author, message: Message }

pub data Counts { sent: Int = 0, lost: Int = 0, repeated: Int = 0 }

pub type Network {
  pub readonly faults: Faults,
  rng: Rng,
  now: Int = 0,
  // Packets by the tick at which they arrive.
  in_flight: Map<Int, List<Packet>> = Map(),
  pub readonly counts: Counts = Counts {},
}

pub fn Network.new(faults: Faults, take rng: Rng) -> Network { Network { faults, rng } }

pub fn happens(edit rng: Rng, percent: Percent) -> Bool { rng.below(100) < percent }

pub fn Network.send(edit self, take packet: Packet) {
  @counts.sent += 1
  if happens(edit @rng, @faults.loss) {
    @counts.lost += 1
    return
  }

  if happens(edit @rng, @faults.repeats) {
    @counts.repeated += 1
    @schedule(packet)
  }

  @schedule(packet)
}

fn Network.schedule(edit self, take packet: Packet) {
  arrival = @now + @rng.between(1, @faults.max_delay)
  @in_flight.get_or_insert(arrival, []).push(packet)
}

// Moves time on by one tick, and returns the packets that arrive.
pub fn Network.tick(edit self) -> List<Packet> {
  @now += 1
  @in_flight.swap_remove(@now) else []
}
