// Plays a script on a simulated crew, and tells what happens.
import ./crews { Conditions, Crew }
import ./nodes { Refusal }
import ./reports { District }
import ./scripts { Event, Script }

pub fn play(script: Script, conditions: Conditions) -> Text {
  district = script.district
  var crew = Crew.new(district.technicians.size, district.plant, conditions), story = ""
  for event in script.events { story.add(play_event(district, edit crew, event)) }

  story + reports.network_summary(crew)
}

fn play_event(district: District, edit crew: Crew, event: Event) -> Text {
  match event {
    :write(author, work) => {
      id = crew.write(author, work) catch refusal {
        return refused(district, district.technicians[author], refusal)
      }

      district.tell_record(id, work)
    }
    :write_and_crash(author, work) => {
      name = district.technicians[author]
      survivor = crew.write_and_crash(author, work) catch refusal {
        return refused(district, name, refusal) + "{name} crashes and restarts\n"
      }

      district.tell_crash(author, work, survivor)
    }
    :sync(members) => {
      crew.sync(members)
      "in sync: {members.map(author => district.technicians[author]).join(", ")}\n"
    }
    :crash(author) => {
      crew.crash(author)
      "{district.technicians[author]} crashes and restarts\n"
    }
    :show(author) => {
      view = crew.view(author)
      report = district.report(crew.history(author), view.value)
      "\nWhat {district.technicians[author]} sees\n{report}\n"
    }
  }
}

fn refused(district: District, name: Str, refusal: Refusal) -> Text {
  "{name}'s job is refused: it {district.reason_text(refusal.reason)}\n"
}
