// The records that one technician has. It only takes a record once it has all that the record's
// author had, and it notes the clashes as each one comes in.
import ./records { Author, Id, Record, Version, Work }

pub type History {
  // Each author's records, in the order that they were written.
  pub readonly chains: List<List<Record>>,
  // For each record that clashes with any, the lowest id among those.
  pub readonly rivals: Map<Id, Id> = Map(),
}
  // Each record is filed under its id, and all that its author had is here too.
  claim every id: Id {
    if filed(@chains, id) is some(record) { record.id() == id and covers(@chains, record.seen) }
  }
  // No clash is missed.
  claim every a: Id {
    every b: Id {
      if clash(@chains, a, b) { @rivals.has(a) }
    }
  }
  // No clash is made up.
  claim every id, rival in @rivals { clash(@chains, id, rival) }

pub spec fn filed(chains: [List<Record>], id: Id) -> Record? {
  if id.author < chains.size and id.index < chains[id.author].size {
    chains[id.author][id.index]
  } else {
    none
  }
}

spec fn covers(chains: [List<Record>], version: Version) -> Bool {
  every author, chain in chains { version.count(author) <= chain.size }
}

// Two records clash if their work conflicts, and neither author had the other's.
pub spec fn clash(chains: [List<Record>], a: Id, b: Id) -> Bool {
  a != b
    and filed(chains, a) is some(first)
    and filed(chains, b) is some(second)
    and not first.seen.has(b)
    and not second.seen.has(a)
    and (first.work.conflicts_with(second.work) or second.work.conflicts_with(first.work))
}

pub fn History.new(crew_size: Size) -> History { History { chains: List.filled(crew_size, []) } }

pub fn History.version(self) -> Version { Version { counts: @chains.map(chain => chain.size) } }

pub fn History.has(self, id: Id) -> Bool {
  id.author < @chains.size and id.index < @chains[id.author].size
}

pub fn History.record(self, id: Id) -> read Record { @chains[id.author][id.index] }

// Whether a record is new, and everything that its author had is already here.
pub fn History.is_ready_for(self, record: Record) -> Bool {
  claim if result {
    record.author < @chains.size and covers(@chains, record.seen)
  }

  claim if result { record.id().index == @chains[record.author].size }

  if record.author >= @chains.size or record.seen.counts.size != @chains.size { return false }
  for author, chain in @chains {
    if record.seen.count(author) > chain.size { return false }
  }

  not @has(record.id())
}

// Lists the records that are here and not in a version.
pub fn History.missing_from(self, version: Version) -> List<Id> {
  claim every id: Id { result.has(id) == (@has(id) and not version.has(id)) }

  var missing = List<Id>()
  for author, chain in @chains {
    for index in version.count(author)..chain.size {
      invariant every id: Id {
        missing.has(id)
          == (@has(id)
            and not version.has(id)
            and (id.author < author or (id.author == author and id.index < index)))
      }

      missing.push(Id { author, index })
    }
  }

  missing
}

pub fn History.add(edit self, take record: Record) {
  require @is_ready_for(record)
  claim every id: Id {
    filed(@chains, id) == if id == (old record).id() { old record } else { filed(old @chains, id) }
  }

  // No record that's here knows of the new one, so those that it doesn't know of are concurrent.
  id = record.id()
  rivals =
    @missing_from(record.seen).filter(other => record.work.conflicts_with(@record(other).work))
  prove every other: Id {
    if filed(@chains, other) is some(had) { not had.seen.has(id) }
  }

  spec before = @chains
  @chains[record.author].push(record)
  prove every other: Id {
    filed(@chains, other) == if other == id { old record } else { filed(before, other) }
  }

  prove every other: Id { rivals.has(other) == clash(@chains, id, other) }
  note_clashes(edit @rivals, id, rivals)
}

fn note_clashes(edit rivals: Map<Id, Id>, id: Id, others: [Id]) {
  claim every key, _ in old rivals { rivals.has(key) }
  claim every other in others { rivals.has(id) and rivals.has(other) }
  claim every key, rival in rivals {
    (old rivals).get(key) == rival
      or (key == id and others.has(rival))
      or (rival == id and others.has(key))
  }

  for other in others {
    note_rival(edit rivals, id, other)
    note_rival(edit rivals, other, id)
  }
}

// Keeping the lowest makes the answer the same in whatever order the records arrive.
fn note_rival(edit rivals: Map<Id, Id>, id: Id, rival: Id) {
  edit lowest = rivals.get_or_insert(id, rival)
  if rival < lowest { lowest = rival }
}

// Lists every record after all those that its author had. The order depends only on the records.
pub fn History.in_order(self) -> List<Id> {
  claim every id: Id { result.has(id) == @has(id) }

  var ids = @missing_from(Version { counts: [] })
  ids.sort_by_int(id => @record(id).rank().depth)
  ids
}
