// Plays a script on a simulated crew, and tells what happens.
import ./crews { Conditions, Crew }
import ./reports { District }
import ./scripts { Event, Script }

pub fn play(script: Script, conditions: Conditions) -> Text {
  district = script.district
  var crew = Crew.new(district.technicians.listed.size, district.plant, conditions), story = ""
  for event in script.events { story.add(play_event(district, edit crew, event)) }

  story + reports.network_summary(crew)
}

fn play_event(district: District, edit crew: Crew, event: Event) -> Text {
  match event {
    :write(author, work) => {
      id = crew.write(author, work) catch refusal { return district.tell_refusal(author, refusal) }

      district.tell_record(id, work)
    }
    :write_and_crash(author, work) => {
      name = district.technicians.listed[author]
      survivor = crew.write_and_crash(author, work) catch refusal {
        return district.tell_refusal(author, refusal) + "{name} crashes and restarts\n"
      }

      district.tell_crash(author, work, survivor)
    }
    :sync(members) => {
      crew.sync(members)
      "in sync: {members.map(author => district.technicians.listed[author]).join(", ")}\n"
    }
    :crash(author) => {
      crew.crash(author)
      "{district.technicians.listed[author]} crashes and restarts\n"
    }
    :show(author) => {
      view = crew.view(author)
      report = district.report(crew.history(author), view.value)
      "\nWhat {district.technicians.listed[author]} sees\n{report}\n"
    }
  }
}
