// What technicians write down, what each of them knew at the time, and when two records clash.
import bytes { Bytes }
import ./wiring { Connection, Side, Step, Terminal }

// A technician's position in the crew.
pub type Author = Size

// Names a record by how many its author had written before it.
pub data Id { author: Author, index: Size }

pub Id is Ordered

// Says which records somebody has, as a count for each author. That's enough, since nobody keeps
// a record without all of its author's earlier ones.
pub data Version { counts: List<Size> }

pub fn Version.count(self, author: Author) -> Size { @counts.get(author) else 0 }

pub fn Version.has(self, id: Id) -> Bool { id.index < @count(id.author) }

pub spec fn Version.total(self) -> Int { @counts.sum() }

// What somebody found at a terminal: where the wire on each side leads, or none for a bare side.
pub data Observation { terminal: Terminal, from: Terminal?, to: Terminal? }
  where from != terminal and to != terminal

// Says which house a number should reach, or that it should reach none.
pub data ServiceOrder { number: Terminal, house: Terminal? }

pub type Work = job(List<Step>) | observation(Observation) | order(ServiceOrder)

// `seen` is all that the author had when they wrote it.
pub data Record { author: Author, seen: Version, work: Work }

pub Record is Bytes

pub fn Record.id(self) -> Id { Id { author: @author, index: @seen.count(@author) } }

// A record's place in the merge's sequence. `depth` is how many records the author had.
pub data Rank { depth: Int, id: Id }

pub Rank is Ordered

pub fn Record.rank(self) -> Rank {
  claim result.depth == @seen.total() and result.id == @id()

  Rank { depth: @seen.counts.sum(), id: @id() }
}

pub fn Observation.incoming(self) -> Connection? { Connection { from: try @from, to: @terminal } }

pub fn Observation.outgoing(self) -> Connection? { Connection { from: @terminal, to: try @to } }

// What an observation says is on one side.
pub data Finding { side: Side, connection: Connection? }

// A wire that's followed tells of the side at its far end too.
pub fn Observation.findings(self) -> List<Finding> {
  claim result.has(Finding {
    side: Side { terminal: @terminal, facing: :exchange },
    connection: @incoming(),
  })

  claim result.has(Finding {
    side: Side { terminal: @terminal, facing: :house },
    connection: @outgoing(),
  })

  claim every finding: Finding {
    result.has(finding)
      == (@reports_on(finding.side) and finding.connection == @found_on(finding.side))
  }

  incoming = @incoming()
  outgoing = @outgoing()
  var findings: List<Finding> = [
    Finding { side: Side { terminal: @terminal, facing: :exchange }, connection: incoming },
    Finding { side: Side { terminal: @terminal, facing: :house }, connection: outgoing },
  ]

  if incoming is some(wire) {
    findings.push(Finding { side: wire.start(), connection: wire })
  }

  if outgoing is some(wire) {
    findings.push(Finding { side: wire.end(), connection: wire })
  }

  findings
}

// The unseen side of each terminal that a wire was followed to. A ring of two has none.
pub fn Observation.sides_beyond(self) -> List<Side> {
  claim every side: Side {
    result.has(side) == ((@from == side.terminal or @to == side.terminal) and not @reports_on(side))
  }

  if @from == @to { return [] }

  var sides = List<Side>()
  if @from is some(terminal) { sides.push(Side { terminal, facing: :exchange }) }
  if @to is some(terminal) { sides.push(Side { terminal, facing: :house }) }
  sides
}

pub spec fn Observation.reports_on(self, side: Side) -> Bool {
  side.terminal == @terminal or side.terminal == if side.facing == :house { @from } else { @to }
}

// What was found on a side, if it's one that the observation reports on.
pub spec fn Observation.found_on(self, side: Side) -> Connection? {
  if side.facing == :house {
    Connection {
      from: side.terminal,
      to: if side.terminal == @terminal { try @to } else { @terminal },
    }
  } else {
    Connection {
      from: if side.terminal == @terminal { try @from } else { @terminal },
      to: side.terminal,
    }
  }
}

// Whether the work changes a side, or reports on it.
pub spec fn Work.touches(self, side: Side) -> Bool {
  match self {
    :job(steps) => any step in steps { step.connection.uses_side(side) }
    :observation(observation) => observation.reports_on(side)
    :order(_) => false
  }
}

// The sides that the work changes or reports on. One may be listed more than once.
pub fn Work.sides(self) -> List<Side> {
  match self {
    :job(steps) => steps.flat_map(step => [step.connection.start(), step.connection.end()])
    :observation(observation) => observation.findings().map(finding => finding.side)
    :order(_) => []
  }
}

pub proof fn sides_are_those_touched(work: Work) {
  claim every side: Side { work.sides().has(side) == work.touches(side) }
}

// An order is about no wire, so its number and its house don't count here.
pub fn Work.names(self, terminal: Terminal) -> Bool {
  claim result
    == (@touches(Side { terminal, facing: :exchange })
      or @touches(Side { terminal, facing: :house }))

  match self {
    :job(steps) =>
      steps.any(step => step.connection.from == terminal or step.connection.to == terminal)
    :observation(seen) => seen.terminal == terminal or seen.from == terminal or seen.to == terminal
    :order(_) => false
  }
}

// Whether two pieces of work can't both be trusted, if nobody knows which of them came first.
pub fn Work.conflicts_with(self, other: Work) -> Bool {
  claim result == @is_at_odds_with(other)

  match (self, other) {
    (:order(_), _) | (_, :order(_)) => false
    (:job(steps), _) => shares_a_terminal(steps, other)
    (_, :job(steps)) => shares_a_terminal(steps, self)
    (:observation(a), :observation(b)) => a.disagrees_with(b)
  }
}

pub spec fn Work.is_at_odds_with(self, other: Work) -> Bool {
  @overlaps(other) or other.overlaps(self) or @contradicts(other)
}

// Whether this is a job that names a terminal which the other work names too.
pub spec fn Work.overlaps(self, other: Work) -> Bool {
  self is :job(steps) and any step in steps {
    other.names(step.connection.from) or other.names(step.connection.to)
  }
}

// Whether these are two observations that found different things on one side.
pub spec fn Work.contradicts(self, other: Work) -> Bool {
  self is :observation(a) and other is :observation(b) and any x in a.findings() {
    any y in b.findings() { x.side == y.side and x.connection != y.connection }
  }
}

// Two jobs that use one terminal always conflict, whichever of its sides they use.
pub proof fn one_pair_claimed_twice(a: Work, b: Work, x: Step, y: Step) {
  require a is :job(first) and first.has(x), b is :job(second) and second.has(y)
  require [x.connection.from, x.connection.to].any(
    end => end == y.connection.from or end == y.connection.to
  )

  claim a.conflicts_with(b)
}

// Up to this length, it's quicker to compare a job's steps with each of another's than to hash
// them.
const short_job = 16

fn shares_a_terminal(steps: [Step], work: Work) -> Bool {
  claim result == any step in steps {
    work.names(step.connection.from) or work.names(step.connection.to)
  }

  if work is :job(others) and min(steps.size, others.size) > short_job {
    named = terminals_in(others)
    return steps.any(step => named.has(step.connection.from) or named.has(step.connection.to))
  }

  steps.any(step => work.names(step.connection.from) or work.names(step.connection.to))
}

fn terminals_in(steps: [Step]) -> Set<Terminal> {
  claim every terminal: Terminal {
    result.has(terminal) == any step in steps {
      step.connection.from == terminal or step.connection.to == terminal
    }
  }

  var terminals = Set<Terminal>()
  for step in steps {
    terminals.add(step.connection.from)
    terminals.add(step.connection.to)
  }

  terminals
}

fn Observation.disagrees_with(self, other: Observation) -> Bool {
  others = other.findings()
  @findings().any(a => others.any(b => a.side == b.side and a.connection != b.connection))
}
