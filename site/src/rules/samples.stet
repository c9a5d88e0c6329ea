// Workouts to start from, and the plan that a first visit shows. Its songs are made up.
import ./plan { Plan }
import ./route { Paces }
import ./song { Energy, Part, Song, SongLength }
import ./workout { Repeats, Round, RunTime, WalkTime, Workout }

pub table Preset   | label: Str {
  first_steps      | "First steps: 1-minute runs"
  finding_a_rhythm | "Finding a rhythm: 90-second runs"
  building_up      | "Building up: to 3 minutes"
  going_longer     | "Going longer: to 5 minutes"
  two_halves       | "Two halves: 10-minute runs"
  nearly_there     | "Nearly there: one 25-minute run"
}

pub fn Preset.workout(self) -> Workout {
  rounds: List<Round> = match self {
    :first_steps => [round(60, 90, 8)]
    :finding_a_rhythm => [round(90, 120, 6)]
    :building_up => [round(90, 90, 2), round(180, 120, 2)]
    :going_longer => [round(180, 90, 2), round(300, 150, 2)]
    :two_halves => [round(600, 180, 2)]
    :nearly_there => [round(1500, 120, 1)]
  }

  Workout { warm_up: 300, rounds, cool_down: 180 }
}

fn round(run: RunTime, walk: WalkTime, repeats: Repeats) -> Round { Round { run, walk, repeats } }

pub const sample_songs: List<(Text, SongLength, Energy)> = [
  ("Neon Shoelaces", 204, :lively),
  ("Porch Light", 188, :calm),
  ("Slow Tide", 221, :calm),
  ("Green Light Go", 174, :lively),
  ("Paper Kites", 196, :steady),
  ("Moss and Stone", 172, :calm),
  ("Heartbeat Hill", 213, :lively),
  ("Sunday Kitchen", 205, :calm),
  ("Second Wind", 192, :lively),
  ("Long Way Round", 234, :steady),
  ("Low Sun", 183, :calm),
  ("Kettle On", 199, :calm),
]

pub fn first_plan() -> Plan {
  workout = Preset.building_up.workout()
  var plan = Plan(workout, Paces { run: 450, walk: 720 }, 10)
  for (title, length, energy) in sample_songs { plan.add_song(title, length, energy) }
  plan.change_song(1, song => song.keep(Part { from: 75, to: 115 }))
  plan.change_song(3, song => song.keep(Part { from: 20, to: 65 }))
  plan.change_song(9, song => song.keep(Part { from: 125, to: 170 }))
  plan
}

// A song that was given a file is hers, even if the browser has since lost it.
pub fn is_made_up(song: Song) -> Bool {
  not song.was_given_file()
    and sample_songs.any(((title, length, _)) => song.title == title and song.length == length)
}
