// With enough songs, "Suggest a fit" cues every switch and gives all her running a lively song.
import random
import ./first_visit { first_plan }
import ./helpers { give_file, three_minute_run }
import ./nudge { Leeway }
import ./outing { Outing }
import ./plan { Plan }
import ./presets { Preset }
import ./song { Energy }
import ./suggest { improve }
import ./suggest_helpers {
  LongTracks, gone, mix_seconds, plan_of_long_tracks, scores, silent_in_mix,
}
import ./workout { Round, Workout }

fn first_steps_with(songs: [(Int, Energy)], leeway: Leeway = 10) -> Plan {
  var plan = three_minute_run(songs)
  plan.workout = Preset.first_steps.workout()
  plan.leeway = leeway
  plan
}

fn songs_for_first_steps() -> List<(Int, Energy)> {
  List.filled(8, (180, Energy.lively)) + List.filled(11, (180, Energy.steady))
}

test "with 60 songs of 3:30 or just 24, every first press gives 16 of 16 and 100%" {
  plan = first_steps_with(List.filled_by(each(60, 24), at => (210, Energy.all[at % 3])))
  expect scores(improve(plan, [], :order_and_fades, u64(each(0..6)))) == (16, 16, 100, 0)
}

test "with just enough songs, every press gives 16 of 16 and 100%, with leeway or none" {
  var plan = first_steps_with(songs_for_first_steps(), leeway: each(10, 0))
  for seed in 0..4 {
    plan = improve(plan, [], :order_and_fades, u64(seed))
    expect scores(plan) == (16, 16, 100, 0)
  }
}

test "just enough files after the sample songs give 16 of 16 and 100%, and fill her mix" {
  var plan = first_plan()
  plan.workout = Preset.first_steps.workout()
  plan.leeway = each(10, 0)
  for at, (length, energy) in songs_for_first_steps() {
    plan.add_song("Track {at + 1}", length, energy)
    give_file(edit plan, 13 + at, "filed")
  }

  for seed in 0..4 {
    plan = improve(plan, gone, :order_and_fades, u64(seed))
    expect scores(plan) == (16, 16, 100, 0) and silent_in_mix(plan) == 0
  }
}

type Stretch = Int where 10 <= it <= 1500
type Stretches = List<(Stretch, Stretch?)> where 1 <= it.size <= 12
type Ample = Int where 180 <= it <= 3600
type Amples = List<Ample> where 1 <= it.size <= 4

// As many of these runs and walks as fit in 70:00.
fn workout_of(warm_up: Stretch?, rounds: Stretches) -> Workout {
  var made = Workout { warm_up: warm_up else 0, rounds: [], cool_down: 0 }
  for (run, walk) in rounds {
    if workout.duration(made.intervals()) + run + (walk else 0) > 4200 { break }
    made.rounds.push(Round { run, walk: walk else 0 })
  }

  made
}

// Adds a song for each 3:00 of each interval, or part of that, and then shuffles all her songs.
fn add_just_enough(edit plan: Plan, lengths: Amples, has_files: Bool, seed: u64) {
  var rng = random.new(seed)
  for interval in plan.workout.intervals() {
    for _ in 0..interval.seconds by 180 {
      energy = if interval.gait == :run { Energy.lively } else { Energy.all[rng.below(2)] }
      plan.add_song("Counted", lengths[rng.below(lengths.size)], energy)
      if has_files { give_file(edit plan, plan.songs.size, "filed") }
      plan.change_song(plan.songs.size, song => song.fade_out_at(rng.below(400)))
    }
  }

  for id in 1..=plan.songs.size { plan.move_song(id, rng.below(id)) }
}

test "with enough songs, each press cues every switch, is lively for every run, and has no silence" (
  warm_up: Stretch?,
  rounds: Stretches,
  lengths: Amples,
  others: LongTracks,
  leeway: Leeway,
  seed: u64,
) {
  var plan = plan_of_long_tracks(others, 1, 0, leeway)
  plan.workout = workout_of(warm_up, rounds)
  has_files = others.any(track => track.has_file)
  add_just_enough(edit plan, lengths, has_files, seed)
  switches = plan.workout.intervals().size - 1

  // A workout with no running shows 0%, whatever the songs.
  lively = if plan.workout.rounds.is_empty() { 0 } else { 100 }
  for tries in [5, 50] {
    could_save = mix_seconds(plan) <= 4500
    plan = improve(plan, gone, :order_and_fades, seed, tries: tries)
    expect scores(plan) == (switches, switches, lively, 0)
    expect Outing(plan).mix_silence(gone) == 0 or not has_files
    expect mix_seconds(plan) <= 4500 or not could_save
  }
}
