// Suggestions for songs that have no files. The other suggest_*.tests each cover one more rule.
import ./first_visit { first_plan }
import ./helpers { six_minute_run, three_minute_run }
import ./nudge { Leeway }
import ./presets { Preset }
import ./song { Energy, Part }
import ./suggest_helpers { largest_plan, scores, silent_seconds, simple_fits }
import ./workout { Round, Workout }

type WholeSongs = List<(u8, Energy)> where 1 <= it.size <= 5

fn plan_of_whole_songs(songs: WholeSongs) -> Plan {
  three_minute_run(songs.map(((seconds, energy)) => (Int(seconds) + 60, energy)))
}

// What she never loses.

test "any playlist keeps its kept parts, and makes no workout harder" (
  songs: List<(u8, u8, Energy)>,
  preset: Preset,
  leeway: Leeway,
  freedom: Freedom,
) {
  var plan = six_minute_run([], leeway: leeway)
  plan.workout = preset.workout()
  for at, (from, seconds, energy) in songs {
    kept = Part { from, to: Int(from) + seconds + 1 }
    plan.add_song("Song", kept.to + 30, energy)
    plan.change_song(at + 1, song => song.keep(kept))
  }

  improved = improve(plan, [], freedom, 1, tries: 20)
  for before in plan.songs {
    played = improved.song(before.id)?.played else panic("a song was lost")
    expect played.from <= before.keeps[0].from and before.keeps[0].to <= played.to
  }

  expect Outing(improved)
    .legs()
    .all(leg => if leg.gait == :run { leg.nudge <= 0 } else { leg.nudge >= 0 })
  if freedom == :fades_only {
    expect improved.songs.map(song => song.id) == plan.songs.map(song => song.id)
  }
}

test "no suggestion adds silence, whatever she had trimmed" (
  songs: WholeSongs,
  trim: u8,
  freedom: Freedom,
) {
  var plan = plan_of_whole_songs(songs)
  plan.change_song(1, song => song.fade_in_at(trim))
  expect silent_seconds(improve(plan, [], freedom, 1, tries: 100)) <= silent_seconds(plan)
}

test "a suggestion doesn't trim away the song that plays at the turn" {
  // The music lasts 6:20 and the turn is at 6:00. Ending a song as the run starts would take 0:30.
  plan = six_minute_run([(150, :calm), (230, :lively)])
  outing = Outing(improve(plan, [], Freedom.all[each(0..2)], 1, tries: 300))
  expect outing.title_at(outing.turn) == "Song 2"
}

test "no suggestion trims the last song, whose end cues nothing" (
  songs: WholeSongs,
  freedom: Freedom,
) {
  last = improve(plan_of_whole_songs(songs), [], freedom, 1, tries: 100).songs.last()
  expect last?.played.seconds() == last?.length
}

// When her own plan stands.

test "a plan that can't be bettered is left alone" {
  perfect = six_minute_run([(120, :calm), (360, :lively), (360, :calm)])
  var idle = copy perfect
  idle.workout = Workout { warm_up: 0, rounds: [], cool_down: 0 }
  plan = each(perfect, six_minute_run([]), idle)
  expect improve(plan, [], :order_and_fades, 1, tries: 300) == plan
}

test "a flawless fit stays, even if the search finds one that costs less" {
  // The calm song would suit her warm-up far better, but its kept part runs 0:15 into the run.
  var plan =
    three_minute_run([(615, Energy.calm), (180, :lively)] + List.filled(4, (180, Energy.steady)))
  plan.change_song(1, song => song.keep(Part { from: 0, to: 615 }))
  plan.workout.warm_up = 600
  plan.workout.cool_down = 0
  once = improve(plan, [], :order_and_fades, 1, tries: 300)
  expect scores(once) == (1, 1, 100, 0)
  searched = searched_fit(once, [], :order_and_fades, 2, 300)
  expect is_allowed(searched, once, []) and fit.of(searched).cost < fit.of(once).cost
  expect improve(once, [], :order_and_fades, 2, tries: 300) == once
}

// How good the fit is.

test "the sample gets a song change at every switch, and lively songs for all its running" {
  found = fit.of(improve(first_plan(), [], :order_and_fades, u64(each(0..8))))
  expect (found.cued, found.switches, found.lively_percent(), found.silence) == (8, 8, 100, 0)
}

test "the lively song is moved under the run, unless the order has to stay" {
  plan = six_minute_run([(400, :lively), (200, :calm), (400, :calm)])
  reordered = improve(plan, [], :order_and_fades, 1, tries: 300).songs
  expect reordered.map(song => (song.id, song.played.to)) == [(2, 120), (1, 360), (3, 400)]
  faded = improve(plan, [], :fades_only, 1, tries: 300).songs
  expect faded.map(song => song.id) == [1, 2, 3] and faded != plan.songs
}

test "with fewer songs than intervals, the music still lasts until she's home" {
  var plan = first_plan()
  plan.workout = Preset.first_steps.workout()
  found = fit.of(improve(plan, [], :order_and_fades, 1))
  expect found.silence == 0 and found.cued >= 9
}

test "with half-minute intervals, songs span many switches and still end on one" {
  var plan = first_plan()
  plan.workout.rounds = [Round { run: 30, walk: 30, repeats: 25 }]
  found = fit.of(improve(plan, [], :order_and_fades, 1))
  expect found.silence == 0 and found.cued >= 9
}

test "the search looks for a fit that has a song at the turn, and doesn't just give up" {
  // The calm song belongs in the warm-up, but trimming it to fit would stop the music at 5:40.
  plan = six_minute_run([(100, :lively), (150, :calm), (120, :steady)])
  songs = improve(plan, [], :order_and_fades, 1, tries: 300).songs
  expect songs.map(song => (song.id, song.played.to)) == [(2, 150), (1, 100), (3, 120)]
}

test "a suggestion is as good as any simple fit that adds no silence" (
  songs: [(u8, Energy); 3],
  freedom: Freedom,
) {
  plan = plan_of_whole_songs(songs)
  (before, after) = (fit.of(plan), fit.of(improve(plan, [], freedom, 1, tries: 3000)))
  for simple in simple_fits(plan, freedom).map(it => fit.of(it)) {
    if simple.silence <= before.silence { expect after.cost <= simple.cost }
  }
}

test "the largest plan that the page allows is still improved" {
  plan = largest_plan()
  expect fit.of(improve(plan, [], :order_and_fades, 1)).cued > fit.of(plan).cued
}
