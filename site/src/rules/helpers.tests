import ./nudge { Leeway }
import ./plan { Plan }
import ./presets { Preset }
import ./route { Paces }
import ./song { Energy }
import ./song_file { SongFile }
import ./workout { Interval, Round, Workout }

pub fn run(seconds: Int) -> Interval { Interval { gait: :run, seconds } }
pub fn walk(seconds: Int) -> Interval { Interval { gait: :walk, seconds } }

// Two minutes of walking, six of running and six of walking, which come to 1.67 km. It has a song
// for each length and energy that's given, named "Song 1", "Song 2" and so on.
pub fn six_minute_run(songs: [(Int, Energy)], leeway: Leeway = 10) -> Plan {
  workout = Workout { warm_up: 120, rounds: [Round { run: 360, walk: 60 }], cool_down: 300 }
  var plan = Plan(workout, Paces { run: 360, walk: 720 }, leeway)
  for at, (length, energy) in songs { plan.add_song("Song {at + 1}", length, energy) }
  plan
}

// Two minutes of walking, three of running and two of walking, at 7:30 and 12:00 a kilometer.
pub fn three_minute_run(songs: [(Int, Energy)]) -> Plan {
  var plan = six_minute_run(songs)
  plan.workout = Workout { warm_up: 120, rounds: [Round { run: 180, walk: 0 }], cool_down: 120 }
  plan.paces.run = 450
  plan
}

// She walks 0:20, runs 0:30 and walks 0:20, with no leeway. Her songs are steady, and are named
// "A", "B" and so on.
pub fn half_minute_run(lengths: [Int] = []) -> Plan {
  workout = Workout { warm_up: 20, rounds: [Round { run: 30, walk: 20 }], cool_down: 0 }
  var plan = Plan(workout, Paces { run: 450, walk: 720 }, 0)
  for at, length in lengths { plan.add_song("{Char(u8(65 + at))}", length, :steady) }
  plan
}

// A lasts 0:20, B plays from 0:10 to 0:40 of its 1:00, C lasts 0:30, and D is a spare.
pub fn four_songs() -> Plan {
  var plan = half_minute_run(lengths: [20, 60, 30, 30])
  plan.change_song(2, song => song.fade_in_at(10))
  plan.change_song(2, song => song.fade_out_at(40))
  plan
}

// She walks, runs, walks, runs and walks for 1:00 each, with no leeway. Her songs A to F last 3:00.
// D plays from 0:05 to 1:05, E plays whole, and the others play their first minute. B, D and F are
// lively, and F is a spare.
pub fn minute_runs() -> Plan {
  workout = Workout { warm_up: 60, rounds: [Round { run: 60, walk: 60, repeats: 2 }], cool_down: 0 }
  var plan = Plan(workout, Paces { run: 450, walk: 720 }, 0)
  for (title, energy, from, to) in [
    ("A", Energy.calm, 0, 60),
    ("B", :lively, 0, 60),
    ("C", :steady, 0, 60),
    ("D", :lively, 5, 65),
    ("E", :calm, 0, 180),
    ("F", :lively, 0, 60),
  ] {
    plan.add_song(title, 180, energy)
    plan.change_song(plan.songs.size, song => {
      song.fade_in_at(from)
      song.fade_out_at(to)
    })
  }

  plan
}

// "Nearly there", with a calm song of 5:30, a lively one of 25:00, and last a calm one of this
// length that she has trimmed to 5:00.
pub fn nearly_there(last_length: Int) -> Plan {
  var plan = three_minute_run([(330, :calm), (1500, :lively), (last_length, :calm)])
  plan.workout = Preset.nearly_there.workout()
  plan.change_song(3, song => song.fade_out_at(300))
  plan
}

// Gives a song a file of just its length.
pub fn give_file(edit plan: Plan, id: Int, key: Str) {
  length = plan.song(id)?.length else panic("there's no such song")
  expect plan.choose_file(id, SongFile { key, title: "", length }) is none
}

pub fn fade_points(plan: Plan) -> List<Text> { plan.songs.map(song => song.played.show()) }
