// The plan that a first visit shows.
import ./made_up_songs
import ./plan { Plan }
import ./presets { Preset }
import ./route { Paces }
import ./song { Part }

pub fn first_plan() -> Plan {
  workout = Preset.building_up.workout()
  var plan = Plan(workout, Paces { run: 450, walk: 720 }, 10)
  for (title, length, energy) in made_up_songs.all { plan.add_song(title, length, energy) }
  plan.change_song(1, song => song.keep(Part { from: 75, to: 115 }))
  plan.change_song(3, song => song.keep(Part { from: 20, to: 65 }))
  plan.change_song(9, song => song.keep(Part { from: 125, to: 170 }))
  plan
}
