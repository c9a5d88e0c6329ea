// Workouts to start from, and the plan that a first visit shows. Its songs are made up.
import ./plan { Plan }
import ./route { Paces }
import ./song { Part, Song }
import ./workout { Repeats, Round, RunTime, WalkTime, Workout }

pub table Preset   | label: Str {
  first_steps      | "First steps: 1-minute runs"
  finding_a_rhythm | "Finding a rhythm: 90-second runs"
  building_up      | "Building up: to 3 minutes"
  going_longer     | "Going longer: to 5 minutes"
  two_halves       | "Two halves: 10-minute runs"
  nearly_there     | "Nearly there: one 25-minute run"
}

pub fn Preset.workout(self) -> Workout {
  rounds: List<Round> = match self {
    :first_steps => [round(60, 90, 8)]
    :finding_a_rhythm => [round(90, 120, 6)]
    :building_up => [round(90, 90, 2), round(180, 120, 2)]
    :going_longer => [round(180, 90, 2), round(300, 150, 2)]
    :two_halves => [round(600, 180, 2)]
    :nearly_there => [round(1500, 120, 1)]
  }

  Workout { warm_up: 300, rounds, cool_down: 180 }
}

fn round(run: RunTime, walk: WalkTime, repeats: Repeats) -> Round { Round { run, walk, repeats } }

pub fn first_plan() -> Plan {
  workout = Preset.building_up.workout()
  var plan = Plan(workout, Paces { run: 450, walk: 720 }, 10)
  plan.add_song("Neon Shoelaces", 204, :lively)
  plan.add_song("Porch Light", 188, :calm)
  plan.add_song("Slow Tide", 221, :calm)
  plan.add_song("Green Light Go", 174, :lively)
  plan.add_song("Paper Kites", 196, :steady)
  plan.add_song("Moss and Stone", 172, :calm)
  plan.add_song("Heartbeat Hill", 213, :lively)
  plan.add_song("Sunday Kitchen", 205, :calm)
  plan.add_song("Second Wind", 192, :lively)
  plan.add_song("Long Way Round", 234, :steady)
  plan.add_song("Low Sun", 183, :calm)
  plan.add_song("Kettle On", 199, :calm)
  plan.change_song(1, song => song.keep(Part { from: 75, to: 115 }))
  plan.change_song(3, song => song.keep(Part { from: 20, to: 65 }))
  plan.change_song(9, song => song.keep(Part { from: 125, to: 170 }))
  plan
}

// Whether there are songs, and all of them come from the first plan. One with a file is real.
pub fn are_made_up(songs: [Song]) -> Bool {
  made_up = first_plan().songs
  not songs.is_empty()
    and songs.all(song => song.file is none and made_up.any(sample => sample.title == song.title))
}
