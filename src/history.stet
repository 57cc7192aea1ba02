// The records that one technician has. It only takes a record once it has all that the record's
// author had. This file stores them, and its parts find their clashes and the merge's sequence.
part clashes, sequencing

import ./chains as record_chains { Chain }
import ./records { Author, Id, Record, Version, Work }

pub type History {
  // Each author's records, oldest first.
  pub readonly chains: List<Chain>,
  // For each record that clashes with any, the lowest id among those.
  pub readonly rivals: Map<Id, Id> = Map(),
}
  // Each record is filed under its id, and all that its author had is here too.
  claim every id: Id {
    if filed(@chains, id) is some(record) { record.id() == id and covers(@chains, record.seen) }
  }
  // A record is deeper than any that its author had.
  claim every a: Id {
    every b: Id {
      if had(@chains, b, a) { depth(@chains, a) < depth(@chains, b) }
    }
  }
  // Each record has a count for each technician.
  claim every id: Id {
    if filed(@chains, id) is some(record) { record.seen.counts.size == @chains.size }
  }
  // No clash is missed, and the rival that's kept is the lowest.
  claim every a: Id {
    every b: Id {
      if clash(@chains, a, b) { @rivals.get(a) is some(rival) and rival <= b }
    }
  }
  // No clash is made up.
  claim every id, rival in @rivals { clash(@chains, id, rival) }

pub spec fn filed(chains: [Chain], id: Id) -> Record? {
  if id.author < chains.size and id.index < chains[id.author].size() {
    chains[id.author].record(id.index).value
  } else {
    none
  }
}

spec fn covers(chains: [Chain], version: Version) -> Bool {
  every author, chain in chains { version.count(author) <= chain.size() }
}

// Whether both records are here, and the author of the first had the second.
pub spec fn had(chains: [Chain], later: Id, earlier: Id) -> Bool {
  filed(chains, earlier) is not none
    and filed(chains, later) is some(record)
    and record.seen.has(earlier)
}

pub fn History.new(crew_size: Size) -> History {
  History { chains: List.filled(crew_size, Chain.new()) }
}

pub fn History.version(self) -> Version {
  claim is_version_of(@chains, result)
  claim every id: Id { result.has(id) == @has(id) }

  Version { counts: @chains.map(chain => chain.size()) }
}

pub fn History.has(self, id: Id) -> Bool {
  id.author < @chains.size and id.index < @chains[id.author].size()
}

pub fn History.record(self, id: Id) -> read Frozen<Record> { @chains[id.author].record(id.index) }

// Whether a record is new, and everything that its author had is already here. It also has to be
// deeper than all of those, as any record that a node writes is.
pub spec fn History.can_take(self, record: Record) -> Bool {
  record.author < @chains.size
    and record.id().index == @chains[record.author].size()
    and record.seen.counts.size == @chains.size
    and covers(@chains, record.seen)
    and every id: Id {
      if @has(id) and record.seen.has(id) { depth(@chains, id) < record.seen.total() }
    }
}

pub fn History.is_ready_for(self, record: Record) -> Bool {
  claim result == @can_take(record)

  if record.author >= @chains.size or record.seen.counts.size != @chains.size { return false }
  own_depth = record.rank().depth
  for author, chain in @chains {
    count = record.seen.count(author)
    if count > chain.size() { return false }
    if count == 0 { continue }

    // The last of an author's records is the deepest, since they had all of their earlier ones.
    last = Id { author, index: count - 1 }
    if @depth(last) >= own_depth { return false }
  }

  not @has(record.id())
}

// Lists the records that are here and not in a version, sorted by id.
pub fn History.missing_from(self, version: Version) -> List<Id> {
  claim every id: Id { result.has(id) == (@has(id) and not version.has(id)) }
  claim is_ascending(result)

  var missing = List<Id>()
  for author, chain in @chains {
    for index in version.count(author)..chain.size() {
      invariant every id: Id {
        missing.has(id)
          == (@has(id)
            and not version.has(id)
            and (id.author < author or (id.author == author and id.index < index)))
      }

      missing.push(Id { author, index })
    }
  }

  missing
}

spec fn is_ascending(ids: [Id]) -> Bool {
  every j in 0..ids.size {
    every i in 0..j { ids[i] < ids[j] }
  }
}

// Whether a history has only grown, and only from the record `first` on in the merge's sequence.
pub spec fn agree_before(earlier: History, later: History, first: Id) -> Bool {
  later.has(first) and every id: Id {
    (not earlier.has(id) or filed(later.chains, id) == filed(earlier.chains, id))
      and if ranks_below(later.chains, id, first) {
        filed(later.chains, id) == filed(earlier.chains, id)
          and later.rivals.get(id) == earlier.rivals.get(id)
      } else {
        true
      }
  }
}

// Returns the first record that has to be merged afresh: this one, or one that it clashes with.
pub fn History.add(edit self, record: Frozen<Record>) -> ignorable Id {
  proved require @can_take(record.value)
  claim @chains.size == old @chains.size
  claim every id: Id {
    filed(@chains, id) == if id == record.id() { record.value } else { filed(old @chains, id) }
  }

  claim agree_before(old self, self, result)

  // No record that's here knows of the new one, so those that it doesn't know of are concurrent.
  id = record.id()
  rivals = @unseen_conflicts(record.value)
  prove every other: Id {
    if filed(@chains, other) is some(known) { not known.seen.has(id) }
  }

  spec before = @chains
  @chains[record.author].push(record)

  prove every other: Id { rivals.has(other) == clash(@chains, id, other) }
  prove every a: Id {
    every b: Id {
      clash(@chains, a, b)
        == (clash(before, a, b) or (a == id and rivals.has(b)) or (b == id and rivals.has(a)))
    }
  }

  prove every other: Id { other == id or depth(@chains, other) == depth(before, other) }
  prove every a: Id {
    every b: Id {
      if b != id and had(@chains, b, a) { had(before, b, a) }
    }
  }

  note_clashes(edit @rivals, id, rivals)
  @first_of(id, rivals)
}

pub spec fn is_version_of(chains: [Chain], version: Version) -> Bool {
  version.counts.size == chains.size
    and every author, chain in chains { version.counts[author] == chain.size() }
}

// Somebody who has every record writes one that's deeper than them all.
pub proof fn knowing_all_is_deepest(history: History, version: Version, id: Id) {
  require is_version_of(history.chains, version), history.has(id)

  claim depth(history.chains, id) < version.total()
}

// A history is always ready for its own technician's next record.
pub proof fn own_work_is_ready(history: History, record: Record) {
  require record.author < history.chains.size, is_version_of(history.chains, record.seen)

  claim history.can_take(record)
}
