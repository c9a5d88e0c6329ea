// The ready-made workouts.
import ./workout { Repeats, Round, RunTime, WalkTime, Workout }

pub table Preset   | label: Str {
  first_steps      | "First steps: 1-minute runs"
  finding_a_rhythm | "Finding a rhythm: 90-second runs"
  building_up      | "Building up: to 3 minutes"
  going_longer     | "Going longer: to 5 minutes"
  two_halves       | "Two halves: 10-minute runs"
  nearly_there     | "Nearly there: one 25-minute run"
}

pub fn Preset.workout(self) -> Workout {
  rounds: List<Round> = match self {
    :first_steps => [round(60, 90, 8)]
    :finding_a_rhythm => [round(90, 120, 6)]
    :building_up => [round(90, 90, 2), round(180, 120, 2)]
    :going_longer => [round(180, 90, 2), round(300, 150, 2)]
    :two_halves => [round(600, 180, 2)]
    :nearly_there => [round(1500, 120, 1)]
  }

  Workout { warm_up: 300, rounds, cool_down: 180 }
}

fn round(run: RunTime, walk: WalkTime, repeats: Repeats) -> Round { Round { run, walk, repeats } }
