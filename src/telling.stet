// The story that `run` or `simulate` prints: what's said of each event, and around each report.
part of reports

pub fn Narrator.tell_record(self, id: Id, work: Work) -> Text {
  "{@id_text(id)}: {@work_text(work)}\n"
}

pub fn Narrator.tell_refusal(self, author: Author, refusal: Refusal) -> Text {
  name = @technicians[author]
  match refusal {
    :objection(reason) => "{name}'s job is refused: it {@reason_text(reason)}\n"
    :cuts_off(cut) => "{name}'s job is refused: it would cut {@plant.name(cut.number)} off from {@plant.name(cut.house)}\n"
    :house_taken(house, by) =>
      "{name}'s order is refused: {@plant.name(house)} is ordered for {@plant.name(by)}\n"
  }
}

pub fn Narrator.tell_crash(self, author: Author) -> Text {
  "{@technicians[author]} crashes and restarts\n"
}

// `survivor` is the record's id, if it was all written.
pub fn Narrator.tell_crash_during_save(self, author: Author, work: Work, survivor: Id?) -> Text {
  name = @technicians[author]
  id = survivor else return "{name} crashes while saving, and none of it is recorded\n"
  "{name} crashes while saving, but all of it is recorded\n" + @tell_record(id, work)
}

pub fn Narrator.tell_sync(self, members: [Author]) -> Text {
  "in sync: {members.map(author => @technicians[author]).join(", ")}\n"
}

pub fn Narrator.tell_view(self, author: Author, history: History, view: View) -> Text {
  "\nWhat {@technicians[author]} sees\n{@report(history, view)}\n"
}

// When a simulated day is reviewed.
pub table Occasion | title: Str {
  end_of_day       | "At the end of the day"
  after_inspection | "After the inspection"
}

pub fn Narrator.tell_review(self, occasion: Occasion, history: History, view: View) -> Text {
  "\n{occasion.title}, with everybody in sync\n{@report(history, view)}"
}

// `fault` is what a review's checks found wrong, if anything.
pub fn tell_checks(fault: Text?) -> Text {
  match fault {
    none =>
      "Checked: all agree, no work was lost, and undisputed terminals match the real wires\n\n"
    some(message) => "Check failed: {message}\n\n"
  }
}

pub fn tell_network(crew: Crew) -> Text {
  counts = crew.network.counts
  "Network: {counts.sent.with_noun("message")}, {counts.lost.with_commas()} lost, "
    + "{counts.repeated.with_commas()} repeated; {crew.crashes.with_noun("crash", "crashes")}\n"
}
