// Plays a script on a simulated crew, and tells what happens.
import ./crews { Conditions, Crew }
import ./reports { Narrator }
import ./scripts { Event, Script }

pub fn play(script: Script, conditions: Conditions) -> Text {
  district = script.district
  narrator = Narrator.new(district)
  var crew = Crew.new(district.technicians.listed.size, district.plant, conditions), story = ""
  for event in script.events { story.add(play_event(narrator, edit crew, event)) }

  story + reports.tell_network(crew)
}

fn play_event(narrator: Narrator, edit crew: Crew, event: Event) -> Text {
  match event {
    :write(author, work) => {
      id = crew.write(author, work) catch refusal { return narrator.tell_refusal(author, refusal) }

      narrator.tell_record(id, work)
    }
    :write_and_crash(author, work) => {
      survivor = crew.write_and_crash(author, work) catch refusal {
        return narrator.tell_refusal(author, refusal) + narrator.tell_crash(author)
      }

      narrator.tell_crash_during_save(author, work, survivor)
    }
    :sync(members) => {
      crew.sync(members)
      narrator.tell_sync(members)
    }
    :crash(author) => {
      crew.crash(author)
      narrator.tell_crash(author)
    }
    :show(author) => {
      view = crew.view(author)
      narrator.tell_view(author, crew.history(author), view.value)
    }
  }
}
