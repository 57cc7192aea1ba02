// The sequence in which a history's records are merged. They go by rank: first by depth, which is
// how many records the author had, and then by id.
part of history

pub spec fn depth(chains: [Chain], id: Id) -> Int {
  if filed(chains, id) is some(record) { record.seen.total() } else { 0 }
}

fn History.depth(self, id: Id) -> Int {
  claim result == depth(@chains, id)

  @chains[id.author].depth(id.index)
}

pub spec fn ranks_below(chains: [Chain], a: Id, b: Id) -> Bool {
  depth(chains, a) < depth(chains, b) or (depth(chains, a) == depth(chains, b) and a < b)
}

pub spec fn is_ranked(chains: [Chain], ids: [Id]) -> Bool {
  every j in 0..ids.size {
    every i in 0..j { ranks_below(chains, ids[i], ids[j]) }
  }
}

// Whether this lists each record once, by rank.
pub spec fn is_sequence(chains: [Chain], order: [Id]) -> Bool {
  (every id: Id { order.has(id) == (filed(chains, id) is not none) }) and is_ranked(chains, order)
}

// Whether a record is merged after `last`. Every record is after none.
pub spec fn is_after(chains: [Chain], id: Id, last: Id?) -> Bool {
  if last is some(other) { ranks_below(chains, other, id) } else { true }
}

// Whether this lists the records as far as `last`, by rank.
pub spec fn is_sequence_through(chains: [Chain], order: [Id], last: Id?) -> Bool {
  (every id: Id {
    order.has(id) == (filed(chains, id) is not none and not is_after(chains, id, last))
  }) and is_ranked(chains, order)
}

// Lists every record after all those that its author had. The sequence depends only on the records.
// This is for the plain merge, so it stays apart from `sequence_after`, which nodes use.
pub fn History.sequence(self) -> List<Id> {
  claim is_sequence(@chains, result)

  // These start out sorted by id, and the sort is stable, so those of equal depth stay that way.
  var ids = @missing_from(Version { counts: [] })
  ids.sort_by_int(id => @depth(id))
  ids
}

// The rest of `sequence`. This doesn't go through the records that it leaves out.
pub fn History.sequence_after(self, last: Id?) -> List<Id> {
  claim every id: Id { result.has(id) == (@has(id) and is_after(@chains, id, last)) }
  claim is_ranked(@chains, result)

  counts = List.filled_by(@chains.size, author => @count_through(author, last))

  // As in `sequence`, the stable sort leaves ties sorted by id.
  var ids = @missing_from(Version { counts })
  ids.sort_by_int(id => @depth(id))
  ids
}

// How many of an author's records don't come after `last`.
fn History.count_through(self, author: Author, last: Id?) -> Size {
  claim every id: Id {
    if id.author == author and @has(id) { is_after(@chains, id, last) == (id.index >= result) }
  }

  var count = @chains[author].size()
  while count > 0 and @comes_after(Id { author, index: count - 1 }, last) { count -= 1 }

  // An author had all of their own earlier records, so those are merged earlier still.
  prove every id: Id {
    if id.author == author and id.index < count - 1 {
      had(@chains, Id { author, index: count - 1 }, id)
    }
  }

  count
}

// Whether a record is merged after `last`. Every record comes after none.
pub fn History.comes_after(self, id: Id, last: Id?) -> Bool {
  claim result == is_after(@chains, id, last)

  other = last else return true
  (@depth(other), other) < (@depth(id), id)
}

// Whichever of these records is merged first.
fn History.first_of(self, id: Id, others: [Id]) -> Id {
  claim result == id or others.has(result)
  claim not ranks_below(@chains, id, result)
  claim every other in others { not ranks_below(@chains, other, result) }

  var first = id
  for other in others {
    if @comes_after(first, other) { first = other }
  }

  first
}

pub proof fn has_one_sequence(chains: [Chain], a: [Id], b: [Id]) {
  require is_sequence(chains, a), is_sequence(chains, b)

  claim a == b

  same_members_sorted(a, b, (x, y) => ranks_below(chains, x, y))
}
