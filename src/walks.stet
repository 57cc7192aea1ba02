// The inductions along a line that are behind the claim of `first_cut`.
part of troubles

// Whether the walk went on from a terminal, or else found that a line starts there.
spec fn is_walked_back(
  wiring: Wiring,
  terminal: Terminal,
  passed: Set<Terminal>,
  starts: [Terminal],
) -> Bool {
  wire = wiring.at(Side { terminal, facing: :exchange }) else return starts.has(terminal)
  passed.has(wire.from)
}

proof fn unpassed_line_is_kept(
  wiring: Wiring,
  steps: [Step],
  passed: Set<Terminal>,
  starts: [Terminal],
  start: Terminal,
  hops: Int,
) {
  require every at, step in steps { wiring.allows(steps[..at], step) }
  require every step in steps { step.action == :connect or passed.has(step.connection.from) }
  require every other in passed { is_walked_back(wiring, other, passed, starts) }
  require not passed.has(start)

  claim if stop_after(wiring, [], start, hops) is some(stop) {
    not passed.has(stop) and stop_after(wiring, steps, start, hops) == stop
  }

  if hops > 0 and stop_after(wiring, [], start, hops - 1) is some(terminal) {
    unpassed_line_is_kept(wiring, steps, passed, starts, start, hops - 1)
    wire_is_kept(wiring, steps, terminal)
  }
}

proof fn wire_is_kept(wiring: Wiring, steps: [Step], terminal: Terminal) {
  require every at, step in steps { wiring.allows(steps[..at], step) }
  require every step in steps { step.action == :connect or step.connection.from != terminal }

  claim if wiring.at(Side { terminal, facing: :house }) is some(wire) {
    wiring.after(steps, Side { terminal, facing: :house }) == wire
  }

  if steps.size > 0 { wire_is_kept(wiring, steps[..steps.size - 1], terminal) }
}

proof fn line_has_one_end(
  wiring: Wiring,
  steps: [Step],
  number: Terminal,
  hops: Hops,
  end: Terminal,
) {
  require stop_after(wiring, steps, number, hops.count) == end
  require wiring.after(steps, Side { terminal: end, facing: :house }) is none

  claim reaches(wiring, steps, number, end)
  claim every other: Hops {
    if stop_after(wiring, steps, number, other.count) is some(terminal)
        and wiring.after(steps, Side { terminal, facing: :house }) is none {
      terminal == end
    }
  } by {
    nothing_follows_an_end(wiring, steps, number, max(hops.count, 0) + 1, other.count)
    nothing_follows_an_end(wiring, steps, number, max(other.count, 0) + 1, hops.count)
  }
}

proof fn nothing_follows_an_end(
  wiring: Wiring,
  steps: [Step],
  number: Terminal,
  hops: Int,
  more: Int,
) {
  claim if stop_after(wiring, steps, number, hops) is none and hops <= more {
    stop_after(wiring, steps, number, more) is none
  }

  if more > 0 {
    nothing_follows_an_end(wiring, steps, number, hops, more - 1)
  }
}
