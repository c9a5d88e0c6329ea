import ./nudge { Leeway }
import ./plan { Plan }
import ./route { Paces }
import ./song { Energy }
import ./workout { Interval, Round, Workout }

pub fn run(seconds: Int) -> Interval { Interval { gait: :run, seconds } }
pub fn walk(seconds: Int) -> Interval { Interval { gait: :walk, seconds } }

// Two minutes of walking, six of running and six of walking, which come to 1.67 km. It has a song
// for each length and energy that's given, named "Song 1", "Song 2" and so on.
pub fn small_plan(songs: [(Int, Energy)], leeway: Leeway = 10) -> Plan {
  workout = Workout { warm_up: 120, rounds: [Round { run: 360, walk: 60 }], cool_down: 300 }
  var plan = Plan(workout, Paces { run: 360, walk: 720 }, leeway)
  for at, (length, energy) in songs { plan.add_song("Song {at + 1}", length, energy) }
  plan
}

// Two minutes of walking, three of running and two of walking, at 7:30 and 12:00 a kilometer.
pub fn short_plan(songs: [(Int, Energy)]) -> Plan {
  var plan = small_plan(songs)
  plan.workout = Workout { warm_up: 120, rounds: [Round { run: 180, walk: 0 }], cool_down: 120 }
  plan.paces.run = 450
  plan
}
