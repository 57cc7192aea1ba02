// Which of a history's records clash. `History.add` looks for a record's clashes as it comes in.
part of history

// Two records clash if their work conflicts, and neither author had the other's.
pub spec fn clash(chains: [Chain], a: Id, b: Id) -> Bool {
  a != b
    and filed(chains, a) is some(first)
    and filed(chains, b) is some(second)
    and not first.seen.has(b)
    and not second.seen.has(a)
    and (first.work.is_at_odds_with(second.work) or second.work.is_at_odds_with(first.work))
}

// Lists the records that conflict with this one, of those that its author didn't have.
fn History.unseen_conflicts(self, record: Record) -> List<Id> {
  claim every id: Id { result.has(id) == is_unseen_conflict(@chains, record, id) }

  var conflicts = List<Id>()
  for author, chain in @chains {
    for index in record.seen.count(author)..chain.size() {
      invariant every id: Id {
        conflicts.has(id)
          == (is_unseen_conflict(@chains, record, id)
            and (id.author < author or (id.author == author and id.index < index)))
      }

      if record.work.conflicts_with(chain.record(index).work) {
        conflicts.push(Id { author, index })
      }
    }
  }

  conflicts
}

spec fn is_unseen_conflict(chains: [Chain], record: Record, id: Id) -> Bool {
  filed(chains, id) is some(other)
    and not record.seen.has(id)
    and record.work.is_at_odds_with(other.work)
}

fn note_clashes(edit rivals: Map<Id, Id>, id: Id, others: [Id]) {
  claim every key, rival in old rivals { rivals.get(key) is some(kept) and kept <= rival }
  claim every other in others { rivals.get(id) is some(kept) and kept <= other }
  claim every other in others { rivals.get(other) is some(kept) and kept <= id }
  claim every key, rival in rivals {
    (old rivals).get(key) == rival
      or (key == id and others.has(rival))
      or (rival == id and others.has(key))
  }

  for other in others {
    note_rival(edit rivals, id, other)
    note_rival(edit rivals, other, id)
  }
}

// Keeping the lowest makes the answer the same whichever record arrives first.
fn note_rival(edit rivals: Map<Id, Id>, id: Id, rival: Id) {
  edit lowest = rivals.get_or_insert(id, rival)
  if rival < lowest { lowest = rival }
}

// The rival that a record is reported with doesn't depend on which arrived first.
pub proof fn same_records_same_rivals(a: History, b: History) {
  require a.chains == b.chains

  claim every id: Id { a.rivals.get(id) == b.rivals.get(id) }
}
