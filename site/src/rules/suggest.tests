import random
import ./first_visit { first_plan }
import ./helpers {
  fade_points, give_file, half_minute_run, nearly_there, six_minute_run, three_minute_run,
}
import ./nudge { Leeway }
import ./outing { Outing }
import ./presets { Preset }
import ./song { Energy, Part }
import ./workout

test "the sample gets a song change at every switch, and lively songs for all its running" {
  found = fit.of(improve(first_plan(), [], :order_and_fades, u64(each(0..8))))
  expect (found.cued, found.switches, found.lively_percent(), found.silence) == (8, 8, 100, 0)
}

test "the lively song is moved under the run, unless the order has to stay" {
  plan = six_minute_run([(400, :lively), (200, :calm), (400, :calm)])
  reordered = improve(plan, [], :order_and_fades, 1, tries: 300).songs
  expect reordered.map(song => (song.id, song.played.to)) == [(2, 120), (1, 360), (3, 400)]
  faded = improve(plan, [], :fades_only, 1, tries: 300).songs
  expect faded.map(song => song.id) == [1, 2, 3] and faded != plan.songs
}

test "with fewer songs than intervals, the music still lasts until she's home" {
  var plan = first_plan()
  plan.workout = Preset.first_steps.workout()
  found = fit.of(improve(plan, [], :order_and_fades, 1))
  expect found.silence == 0 and found.cued >= 9
}

test "a plan that can't be bettered is left alone" {
  perfect = six_minute_run([(120, :calm), (360, :lively), (360, :calm)])
  var idle = copy perfect
  idle.workout = workout.Workout { warm_up: 0, rounds: [], cool_down: 0 }
  plan = each(perfect, six_minute_run([]), idle)
  expect improve(plan, [], :order_and_fades, 1, tries: 300) == plan
}

test "any playlist keeps its kept parts, and makes no workout harder" (
  songs: List<(u8, u8, Energy)>,
  preset: Preset,
  leeway: Leeway,
  freedom: Freedom,
) {
  var plan = six_minute_run([], leeway: leeway)
  plan.workout = preset.workout()
  for at, (from, seconds, energy) in songs {
    kept = Part { from, to: Int(from) + seconds + 1 }
    plan.add_song("Song", kept.to + 30, energy)
    plan.change_song(at + 1, song => song.keep(kept))
  }

  improved = improve(plan, [], freedom, 1, tries: 20)
  for before in plan.songs {
    played = improved.song(before.id)?.played else panic("a song was lost")
    expect played.from <= before.keeps[0].from and before.keeps[0].to <= played.to
  }

  expect Outing(improved)
    .legs()
    .all(leg => if leg.gait == :run { leg.nudge <= 0 } else { leg.nudge >= 0 })
  if freedom == :fades_only {
    expect improved.songs.map(song => song.id) == plan.songs.map(song => song.id)
  }
}

test "the largest plan that the page allows is still improved" {
  var plan = six_minute_run(List.filled_by(60, at => (200 + at, Energy.all[at % 3])))
  plan.workout.rounds = List.filled(8, workout.Round { run: 20, walk: 30, repeats: 30 })
  expect fit.of(improve(plan, [], :order_and_fades, 1)).cued > fit.of(plan).cued
}

test "with half-minute intervals, songs span many switches and still end on one" {
  var plan = first_plan()
  plan.workout.rounds = [workout.Round { run: 30, walk: 30, repeats: 25 }]
  found = fit.of(improve(plan, [], :order_and_fades, 1))
  expect found.silence == 0 and found.cued >= 9
}

test "a suggestion doesn't trim away the song that plays at the turn" {
  // The music lasts 6:20 and the turn is at 6:00. Ending a song as the run starts would take 0:30.
  plan = six_minute_run([(150, :calm), (230, :lively)])
  outing = Outing(improve(plan, [], Freedom.all[each(0..2)], 1, tries: 300))
  expect outing.title_at(outing.turn) == "Song 2"
}

test "the search looks for a fit that has a song at the turn, and doesn't just give up" {
  // The calm song belongs in the warm-up, but trimming it to fit would stop the music at 5:40.
  plan = six_minute_run([(100, :lively), (150, :calm), (120, :steady)])
  songs = improve(plan, [], :order_and_fades, 1, tries: 300).songs
  expect songs.map(song => (song.id, song.played.to)) == [(2, 150), (1, 100), (3, 120)]
}

type WholeSongs = List<(u8, Energy)> where 1 <= it.size <= 5

fn plan_of_whole_songs(songs: WholeSongs) -> Plan {
  three_minute_run(songs.map(((seconds, energy)) => (Int(seconds) + 60, energy)))
}

test "no suggestion trims the last song, whose end cues nothing" (
  songs: WholeSongs,
  freedom: Freedom,
) {
  last = improve(plan_of_whole_songs(songs), [], freedom, 1, tries: 100).songs.last()
  expect last?.played.seconds() == last?.length
}

fn silent_seconds(plan: Plan) -> Int {
  outing = Outing(plan)
  List
    .filled_by(outing.duration(), second => second)
    .count(second => outing.play_at(second) is none)
}

test "no suggestion adds silence, whatever she had trimmed" (
  songs: WholeSongs,
  trim: u8,
  freedom: Freedom,
) {
  var plan = plan_of_whole_songs(songs)
  plan.change_song(1, song => song.fade_in_at(trim))
  expect silent_seconds(improve(plan, [], freedom, 1, tries: 100)) <= silent_seconds(plan)
}

// Every way to play the songs from this place on, each of them whole or as far as a switch.
fn simple_fits(plan: Plan, freedom: Freedom, place: Size = 0) -> List<Plan> {
  if place == plan.songs.size { return [plan] }
  start = plan.songs[..place].sum(song => song.played.seconds())
  last_choice = if freedom == :fades_only { place } else { plan.songs.size - 1 }
  [first, second, _] = plan.workout.intervals().map(it => it.seconds) else panic("it has one run")
  var fits = List<Plan>()
  for next in plan.songs[place..last_choice + 1] {
    for seconds in [next.length, first - start, first + second - start] {
      if not (next.shortest() <= seconds <= next.length) { continue }
      var tried = copy plan
      tried.move_song(next.id, place)
      tried.change_song(next.id, song => song.fade_out_at(seconds))
      fits += simple_fits(tried, freedom, place: place + 1)
    }
  }

  fits
}

test "a suggestion is as good as any simple fit that adds no silence" (
  songs: [(u8, Energy); 3],
  freedom: Freedom,
) {
  plan = plan_of_whole_songs(songs)
  (before, after) = (fit.of(plan), fit.of(improve(plan, [], freedom, 1, tries: 3000)))
  for simple in simple_fits(plan, freedom).map(it => fit.of(it)) {
    if simple.silence <= before.silence { expect after.cost <= simple.cost }
  }
}

type Source = filed | typed | gone
type UpTo50 = Int where 0 <= it <= 50
data Track { extra: UpTo50, energy: Energy, source: Source, trim: UpTo50, kept: UpTo50 }
type Tracks = List<Track> where 1 <= it.size <= 6

const gone: List<FileKey> = ["gone"]

// She's out for 1:10 or so, and her songs last from 0:10 to 1:00.
fn plan_of_tracks(tracks: [Track], leeway: Leeway) -> Plan {
  var plan = half_minute_run()
  plan.leeway = leeway
  for at, track in tracks {
    length = track.extra + 10
    plan.add_song("Song {at + 1}", length, track.energy)
    if track.source != :typed { give_file(edit plan, at + 1, track.source.name) }
    plan.change_song(at + 1, song => {
      if track.kept > 0 { song.keep(Part { from: 0, to: min(track.kept, length) }) }
      song.fade_out_at(length - track.trim)
    })
  }

  plan
}

// Listens to the mix itself, a second at a time.
fn silent_in_mix(plan: Plan) -> Int {
  mix = Mix(Outing(plan))
  List
    .filled_by(mix.outing.duration(), second => mix.at(second).music?.file)
    .count(file => file != "filed")
}

test "no suggestion adds silence to her mix, whichever songs have files" (
  tracks: Tracks,
  leeway: Leeway,
  freedom: Freedom,
) {
  if tracks.all(track => track.source != :filed) { return }
  plan = plan_of_tracks(tracks, leeway)
  improved = improve(plan, gone, freedom, 1, tries: 100)
  expect silent_in_mix(improved) <= silent_in_mix(plan)
  expect silent_seconds(improved) <= silent_seconds(plan)
}

// Her songs with those that have files first, and none of them trimmed.
fn plain_order_of(tracks: [Track], leeway: Leeway) -> Plan {
  in_order = tracks.sorted_by(track => track.source != :filed)
  plan_of_tracks(in_order.map(track => Track { ..track, trim: 0 }), leeway)
}

fn has_song_at_turn(plan: Plan) -> Bool { Outing(plan).title_at(Outing(plan).turn) != "No music" }

fn has_file_at_turn(plan: Plan) -> Bool {
  Mix(Outing(plan)).at(Outing(plan).turn).music?.file == "filed"
}

fn breaks_no_rule(before: Plan, after: Plan) -> Bool {
  silent_seconds(after) <= silent_seconds(before)
    and silent_in_mix(after) <= silent_in_mix(before)
    and (has_song_at_turn(after) or not has_song_at_turn(before))
    and (has_file_at_turn(after) or not has_file_at_turn(before))
}

test "a suggested order leaves no more silence in her mix than putting her files first" (
  tracks: Tracks,
  leeway: Leeway,
) {
  (plan, plain) = (plan_of_tracks(tracks, leeway), plain_order_of(tracks, leeway))
  if not plan.has_only_some_files(gone) or not breaks_no_rule(plan, plain) { return }
  improved = improve(plan, gone, :order_and_fades, 1, tries: 100)
  expect silent_in_mix(improved) <= silent_in_mix(plain)
}

fn whole(source: Source, length: Int, energy: Energy = :steady) -> Track {
  Track { extra: length - 10, energy, source, trim: 0, kept: 0 }
}

test "a suggestion doesn't put a song with no file at the turn, in place of one that she'd hear" {
  // The best scores would have the first song under the run, from 0:20 to 0:50.
  plan = plan_of_tracks(
    [whole(:typed, 30, :lively), whole(:filed, 20, :calm), whole(:typed, 40, :calm)],
    0,
  )
  improved = improve(plan, gone, Freedom.all[each(0..2)], 1, tries: 300)
  expect has_file_at_turn(improved) and fit.of(improved).cost <= fit.of(plan).cost
}

fn are_last_songs_whole(plan: Plan) -> Bool {
  [plan.songs.last(), plan.songs.last_where(song => song.has_file(gone))].all(
    last => last?.played.seconds() == last?.length
  )
}

test "no suggestion trims the last song of her mix" (tracks: Tracks, freedom: Freedom) {
  plan = plan_of_tracks(tracks.map(track => Track { ..track, trim: 0 }), 10)
  expect are_last_songs_whole(improve(plan, gone, freedom, 1, tries: 100))
}

test "the song at the turn is kept, even if putting her file first would leave less silence" {
  // To reach the turn, the file has to start so late that the first walk is nudged longer.
  tracks = [whole(:typed, 25), whole(:filed, 14), whole(:typed, 28)]
  (plan, plain) = (plan_of_tracks(tracks, 10), plain_order_of(tracks, 10))
  expect silent_in_mix(plain) == 56 and not has_file_at_turn(plain)
  improved = improve(plan, gone, :order_and_fades, 1, tries: 300)
  expect has_file_at_turn(improved) and silent_in_mix(improved) == 61
}

test "with only some files, a suggestion is as good as any simple fit that keeps the rules" (
  tracks: [Track; 3],
  freedom: Freedom,
) {
  plan = plan_of_tracks(tracks, 0)
  if not plan.has_only_some_files(gone) { return }
  most = silent_in_mix(if freedom == :fades_only { plan } else { plain_order_of(tracks, 0) })
  cost = fit.of(improve(plan, gone, freedom, 1)).cost
  for simple in simple_fits(plan, freedom) {
    is_rival = are_last_songs_whole(simple)
      and breaks_no_rule(plan, simple)
      and silent_in_mix(simple) <= most
    if is_rival { expect cost <= fit.of(simple).cost }
  }
}

test "the search finds a better order that no single change leads to" {
  // Her file is at the turn if it follows the first song and 0:19 of the second, or all of the
  // second.
  first = Track { ..whole(:typed, 16), kept: 16 }
  second = Track { ..whole(:typed, 26, energy: :lively), trim: 7 }
  plan = plan_of_tracks([first, second, whole(:filed, 10, energy: :calm)], 0)
  expect improve(plan, gone, :order_and_fades, 1).songs.map(song => song.id) == [2, 3, 1]
}

// The first plan, followed by this many files of about three and a half minutes.
fn sample_with_files(count: Int) -> Plan {
  var plan = first_plan()
  for at in 0..count {
    plan.add_song("Track {at + 1}", 170 + at * 37 % 70, Energy.all[at % 3])
    give_file(edit plan, 13 + at, "filed")
  }

  plan
}

test "with sixteen files, a spare that has none stays a spare, and every switch is still cued" {
  var plan = sample_with_files(16)
  for id in 2..=12 { plan.remove_song(id) }
  plan.move_song(1, 16)
  improved = improve(plan, gone, :order_and_fades, u64(each(0..8)))
  found = fit.of(improved)
  expect (silent_in_mix(improved), found.cued, found.lively_percent()) == (0, 8, 100)
}

test "too few files are all heard whole, and the other songs are fitted around them" {
  var plan = sample_with_files(4)
  plan.leeway = 0
  plan.move_song(13, 3)
  expect has_file_at_turn(plan)
  improved = improve(plan, gone, :order_and_fades, u64(each(0..4)))
  expect silent_in_mix(improved) == 1440 - (170 + 207 + 174 + 211) and has_file_at_turn(improved)
  expect fit.of(improved).cued >= 6
}

test "the largest plan is still improved when half of its songs have no file" {
  var plan = six_minute_run(List.filled_by(60, at => (200 + at, Energy.all[at % 3])))
  plan.workout.rounds = List.filled(8, workout.Round { run: 20, walk: 30, repeats: 30 })
  for id in 1..=60 by 2 { give_file(edit plan, id, "filed") }
  improved = improve(plan, gone, Freedom.all[each(0..2)], 1)
  expect fit.of(improved).cued > fit.of(plan).cued
  expect Outing(improved).mix_silence(gone) <= Outing(plan).mix_silence(gone)
}

type Minutes = Int where 1 <= it <= 60
data LongTrack { minutes: Minutes, plays: Minutes, kept: Minutes?, energy: Energy, has_file: Bool }
type LongTracks = List<LongTrack> where 1 <= it.size <= 5

// She walks 5:00, runs for up to an hour, and walks for up to 10:00.
fn plan_of_long_tracks(
  tracks: [LongTrack],
  run: Minutes,
  walk_less: UpTo50,
  leeway: Leeway,
) -> Plan {
  var plan = six_minute_run([], leeway: leeway)
  round = workout.Round { run: 60 * run, walk: 600 - walk_less }
  plan.workout = workout.Workout { warm_up: 300, rounds: [round], cool_down: 0 }
  for at, track in tracks {
    plan.add_song("Song {at + 1}", 60 * track.minutes, track.energy)
    if track.has_file { give_file(edit plan, at + 1, "filed") }
    plan.change_song(at + 1, song => {
      if track.kept is some(kept) {
        song.keep(Part { from: 0, to: 60 * min(kept, track.minutes) })
      }

      song.fade_out_at(60 * track.plays)
    })
  }

  plan
}

fn mix_seconds(plan: Plan) -> Int { Mix(Outing(plan)).seconds }

test "no suggestion takes her mix past 75:00, however long her songs and her workout are" (
  tracks: LongTracks,
  run: Minutes,
  walk_less: UpTo50,
  leeway: Leeway,
  freedom: Freedom,
) {
  plan = plan_of_long_tracks(tracks, run, walk_less, leeway)
  if mix_seconds(plan) > 4500 { return }
  expect mix_seconds(improve(plan, gone, freedom, 1, tries: 100)) <= 4500
}

test "trimming for the mix moves no switch and adds no silence, and is enough if nothing is kept" (
  tracks: LongTracks,
  run: Minutes,
  walk_less: UpTo50,
  leeway: Leeway,
) {
  plan = plan_of_long_tracks(
    tracks.map(track => LongTrack { ..track, kept: none }),
    run,
    walk_less,
    leeway,
  )
  whole = Outing(plan.in_plain_order(gone))
  if mix_seconds(plan) > 4500 or whole.duration() > 4498 { return }
  trimmed = Outing(overrun.trim(plan.in_plain_order(gone), plan))
  expect trimmed.fitted == whole.fitted and Mix(trimmed).seconds <= 4500
  expect trimmed.silence() == whole.silence()
  expect trimmed.mix_silence(gone) == whole.mix_silence(gone)
}

test "the song that brings her home is trimmed to end at 75:00, around its kept part" {
  var plan = nearly_there(last_length: 3600)
  plan.change_song(3, song => song.keep(Part { from: 3300, to: 3400 }))
  plan.change_song(3, song => song.fade_in_at(3100))
  expect fade_points(improve(plan, [], :fades_only, 1, tries: 300))
    == ["0:00–5:00", "0:00–25:00", "11:40–56:40"]
}

test "a mix that was already too long to save has no song trimmed for that" {
  var plan = nearly_there(last_length: 3600)
  plan.change_song(3, song => song.fade_out_at(3000))
  expect fade_points(improve(plan, [], :fades_only, 1, tries: 300))
    == ["0:00–5:00", "0:00–25:00", "0:00–60:00"]
}

test "a song whose kept part is too long to bring her home stays a spare, and the rest are fitted" {
  var plan = three_minute_run([(330, :calm), (1500, :lively), (400, :steady), (3600, :calm)])
  plan.workout = Preset.nearly_there.workout()
  plan.change_song(4, song => song.keep(Part { from: 0, to: 3600 }))
  improved = improve(plan, [], :order_and_fades, u64(each(0..4)), tries: 1000)
  expect fade_points(improved) == ["0:00–5:00", "0:00–25:00", "0:00–6:40", "0:00–60:00"]
}

test "a workout that nearly fills the mix is still fitted, with room for the Home call" {
  var plan = nearly_there(last_length: 3600)
  plan.leeway = 30
  plan.workout.cool_down = each(2547, 2548, 2549, 2570, 2578)
  plan.change_song(3, song => song.fade_out_at(2600))
  plan.change_song(1, song => song.fade_out_at(290))
  expect mix_seconds(plan) <= 4500
  improved = improve(plan, [], :fades_only, 1, tries: 300)
  expect (fit.of(improved).cued, silent_seconds(improved)) == (2, 0)
  expect mix_seconds(improved) <= 4500
}

test "her files still come first when the last of them has to be trimmed for the mix" {
  var plan = nearly_there(last_length: 3600)
  for id in [2, 3] { give_file(edit plan, id, "filed") }
  improved = improve(plan, gone, :order_and_fades, 1, tries: each(0, 300))
  expect silent_in_mix(plan) == 330 and silent_in_mix(improved) == 0
  expect mix_seconds(improved) <= 4500
}

test "putting her files first gives way, if a kept part would then make the mix too long" {
  var plan = three_minute_run([(1800, :calm), (300, :calm), (3600, :calm)])
  plan.workout = Preset.nearly_there.workout()
  plan.change_song(3, song => song.keep(Part { from: 0, to: 3600 }))
  for id in [1, 3] { give_file(edit plan, id, "filed") }
  improved = improve(plan, gone, :order_and_fades, 1, tries: each(0, 300))
  expect mix_seconds(plan.in_plain_order(gone)) == 5400
  expect mix_seconds(plan) == 2102 and mix_seconds(improved) <= 4500
  expect silent_in_mix(improved) <= silent_in_mix(plan)
}

fn first_steps_with(songs: [(Int, Energy)], leeway: Leeway = 10) -> Plan {
  var plan = three_minute_run(songs)
  plan.workout = Preset.first_steps.workout()
  plan.leeway = leeway
  plan
}

// The switches that are cued, all the switches, the lively share and the silence.
fn scores(plan: Plan) -> (Int, Int, Int, Int) {
  found = fit.of(plan)
  (found.cued, found.switches, found.lively_percent(), found.silence)
}

test "with 60 songs of 3:30 or just 24, every first press gives 16 of 16 and 100%" {
  plan = first_steps_with(List.filled_by(each(60, 24), at => (210, Energy.all[at % 3])))
  expect scores(improve(plan, [], :order_and_fades, u64(each(0..6)))) == (16, 16, 100, 0)
}

fn songs_for_first_steps() -> List<(Int, Energy)> {
  List.filled(8, (180, Energy.lively)) + List.filled(11, (180, Energy.steady))
}

test "with just enough songs, every press gives 16 of 16 and 100%, with leeway or none" {
  var plan = first_steps_with(songs_for_first_steps(), leeway: each(10, 0))
  for seed in 0..4 {
    plan = improve(plan, [], :order_and_fades, u64(seed))
    expect scores(plan) == (16, 16, 100, 0)
  }
}

test "just enough files after the sample songs give 16 of 16 and 100%, and fill her mix" {
  var plan = first_plan()
  plan.workout = Preset.first_steps.workout()
  plan.leeway = each(10, 0)
  for at, (length, energy) in songs_for_first_steps() {
    plan.add_song("Track {at + 1}", length, energy)
    give_file(edit plan, 13 + at, "filed")
  }

  for seed in 0..4 {
    plan = improve(plan, gone, :order_and_fades, u64(seed))
    expect scores(plan) == (16, 16, 100, 0) and silent_in_mix(plan) == 0
  }
}

type Stretch = Int where 10 <= it <= 1500
type Stretches = List<(Stretch, Stretch?)> where 1 <= it.size <= 12
type Ample = Int where 180 <= it <= 3600
type Amples = List<Ample> where 1 <= it.size <= 4

// As many of these runs and walks as fit in 70:00.
fn workout_of(warm_up: Stretch?, rounds: Stretches) -> workout.Workout {
  var made = workout.Workout { warm_up: warm_up else 0, rounds: [], cool_down: 0 }
  for (run, walk) in rounds {
    if workout.duration(made.intervals()) + run + (walk else 0) > 4200 { break }
    made.rounds.push(workout.Round { run, walk: walk else 0 })
  }

  made
}

// Adds a song for each 3:00 of each interval, or part of that, and then shuffles all her songs.
fn add_just_enough(edit plan: Plan, lengths: Amples, has_files: Bool, seed: u64) {
  var rng = random.new(seed)
  for interval in plan.workout.intervals() {
    for _ in 0..interval.seconds by 180 {
      energy = if interval.gait == :run { Energy.lively } else { Energy.all[rng.below(2)] }
      plan.add_song("Counted", lengths[rng.below(lengths.size)], energy)
      if has_files { give_file(edit plan, plan.songs.size, "filed") }
      plan.change_song(plan.songs.size, song => song.fade_out_at(rng.below(400)))
    }
  }

  for id in 1..=plan.songs.size { plan.move_song(id, rng.below(id)) }
}

test "with enough songs, each press cues every switch, is lively for every run, and has no silence" (
  warm_up: Stretch?,
  rounds: Stretches,
  lengths: Amples,
  others: LongTracks,
  leeway: Leeway,
  seed: u64,
) {
  var plan = plan_of_long_tracks(others, 1, 0, leeway)
  plan.workout = workout_of(warm_up, rounds)
  has_files = others.any(track => track.has_file)
  add_just_enough(edit plan, lengths, has_files, seed)
  switches = plan.workout.intervals().size - 1

  // A workout with no running shows 0%, whatever the songs.
  lively = if plan.workout.rounds.is_empty() { 0 } else { 100 }
  for tries in [5, 50] {
    could_save = mix_seconds(plan) <= 4500
    plan = improve(plan, gone, :order_and_fades, seed, tries: tries)
    expect scores(plan) == (switches, switches, lively, 0)
    expect Outing(plan).mix_silence(gone) == 0 or not has_files
    expect mix_seconds(plan) <= 4500 or not could_save
  }
}

test "a flawless fit stays, even if the search finds one that costs less" {
  // The calm song would suit her warm-up far better, but its kept part runs 0:15 into the run.
  var plan =
    three_minute_run([(615, Energy.calm), (180, :lively)] + List.filled(4, (180, Energy.steady)))
  plan.change_song(1, song => song.keep(Part { from: 0, to: 615 }))
  plan.workout.warm_up = 600
  plan.workout.cool_down = 0
  once = improve(plan, [], :order_and_fades, 1, tries: 300)
  expect scores(once) == (1, 1, 100, 0)
  searched = searched_fit(once, [], :order_and_fades, 2, 300)
  expect is_allowed(searched, once, []) and fit.of(searched).cost < fit.of(once).cost
  expect improve(once, [], :order_and_fades, 2, tries: 300) == once
}
