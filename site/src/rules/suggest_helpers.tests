// What the tests of suggestions share.
import ./fit
import ./helpers { give_file, six_minute_run }
import ./mix { Mix }
import ./nudge { Leeway }
import ./outing { Outing }
import ./plan { Plan }
import ./search { Freedom }
import ./song { Energy, FileKey, Part }
import ./workout { Round, Workout }

// A song has its file if its key is "filed", and has lost it if its key is "gone".
pub const gone: List<FileKey> = ["gone"]

pub fn silent_seconds(plan: Plan) -> Int {
  outing = Outing(plan)
  List
    .filled_by(outing.duration(), second => second)
    .count(second => outing.play_at(second) is none)
}

// Listens to the mix itself, a second at a time.
pub fn silent_in_mix(plan: Plan) -> Int {
  mix = Mix(Outing(plan))
  List
    .filled_by(mix.outing.duration(), second => mix.at(second).music?.file)
    .count(file => file != "filed")
}

pub fn mix_seconds(plan: Plan) -> Int { Mix(Outing(plan)).seconds }

// The switches that are cued, all the switches, the lively share and the silence.
pub fn scores(plan: Plan) -> (Int, Int, Int, Int) {
  found = fit.of(plan)
  (found.cued, found.switches, found.lively_percent(), found.silence)
}

// Every way to play the songs from this place on, each of them whole or as far as a switch.
pub fn simple_fits(plan: Plan, freedom: Freedom, place: Size = 0) -> List<Plan> {
  if place == plan.songs.size { return [plan] }
  start = plan.songs[..place].sum(song => song.played.seconds())
  last_choice = if freedom == :fades_only { place } else { plan.songs.size - 1 }
  [first, second, _] = plan.workout.intervals().map(it => it.seconds) else panic("it has one run")
  var fits = List<Plan>()
  for next in plan.songs[place..last_choice + 1] {
    for seconds in [next.length, first - start, first + second - start] {
      if not (next.shortest() <= seconds <= next.length) { continue }
      var tried = copy plan
      tried.move_song(next.id, place)
      tried.change_song(next.id, song => song.fade_out_at(seconds))
      fits += simple_fits(tried, freedom, place: place + 1)
    }
  }

  fits
}

// Sixty songs and 480 switches.
pub fn largest_plan() -> Plan {
  var plan = six_minute_run(List.filled_by(60, at => (200 + at, Energy.all[at % 3])))
  plan.workout.rounds = List.filled(8, Round { run: 20, walk: 30, repeats: 30 })
  plan
}

pub type UpTo50 = Int where 0 <= it <= 50
pub type Minutes = Int where 1 <= it <= 60

pub data LongTrack {
  minutes: Minutes,
  plays: Minutes,
  kept: Minutes?,
  energy: Energy,
  has_file: Bool,
}

pub type LongTracks = List<LongTrack> where 1 <= it.size <= 5

// She walks 5:00, runs for up to an hour, and walks for up to 10:00.
pub fn plan_of_long_tracks(
  tracks: [LongTrack],
  run: Minutes,
  walk_less: UpTo50,
  leeway: Leeway,
) -> Plan {
  var plan = six_minute_run([], leeway: leeway)
  round = Round { run: 60 * run, walk: 600 - walk_less }
  plan.workout = Workout { warm_up: 300, rounds: [round], cool_down: 0 }
  for at, track in tracks {
    plan.add_song("Song {at + 1}", 60 * track.minutes, track.energy)
    if track.has_file { give_file(edit plan, at + 1, "filed") }
    plan.change_song(at + 1, song => {
      if track.kept is some(kept) {
        song.keep(Part { from: 0, to: 60 * min(kept, track.minutes) })
      }

      song.fade_out_at(60 * track.plays)
    })
  }

  plan
}
