// Short ways to write work and records in tests.
import ./records { Author, Id, Observation, Record, Version, Work }
import ./wiring { Connection, Step, Terminal }

pub const ann: Author = 0
pub const bob: Author = 1
pub const cy: Author = 2

pub fn connect(from: Terminal, to: Terminal) -> Step {
  Step { action: :connect, connection: Connection { from, to } }
}

pub fn disconnect(from: Terminal, to: Terminal) -> Step {
  Step { action: :disconnect, connection: Connection { from, to } }
}

pub fn found(from: Terminal?, terminal: Terminal, to: Terminal?) -> Work {
  :observation(Observation { terminal, from, to })
}

pub fn written(author: Author, seen: [Size], work: Work) -> Record {
  Record { author, seen: Version { counts: seen }, work }
}

pub fn first_of(author: Author) -> Id { Id { author, index: 0 } }
