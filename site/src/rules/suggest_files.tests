// Suggestions when only some songs have their files, so that her mix has silences of its own.
import ./first_visit { first_plan }
import ./fit
import ./helpers { give_file, half_minute_run }
import ./mix { Mix }
import ./nudge { Leeway }
import ./outing { Outing }
import ./plan { Plan }
import ./search { Freedom }
import ./song { Energy, Part }
import ./suggest { improve }
import ./suggest_helpers { UpTo50, gone, largest_plan, silent_in_mix, silent_seconds, simple_fits }

type Source = filed | typed | gone
data Track { extra: UpTo50, energy: Energy, source: Source, trim: UpTo50, kept: UpTo50 }
type Tracks = List<Track> where 1 <= it.size <= 6

// She's out for 1:10 or so, and her songs last from 0:10 to 1:00.
fn plan_of_tracks(tracks: [Track], leeway: Leeway) -> Plan {
  var plan = half_minute_run()
  plan.leeway = leeway
  for at, track in tracks {
    length = track.extra + 10
    plan.add_song("Song {at + 1}", length, track.energy)
    if track.source != :typed { give_file(edit plan, at + 1, track.source.name) }
    plan.change_song(at + 1, song => {
      if track.kept > 0 { song.keep(Part { from: 0, to: min(track.kept, length) }) }
      song.fade_out_at(length - track.trim)
    })
  }

  plan
}

fn whole(source: Source, length: Int, energy: Energy = :steady) -> Track {
  Track { extra: length - 10, energy, source, trim: 0, kept: 0 }
}

// Her songs with those that have files first, and none of them trimmed.
fn plain_order_of(tracks: [Track], leeway: Leeway) -> Plan {
  in_order = tracks.sorted_by(track => track.source != :filed)
  plan_of_tracks(in_order.map(track => Track { ..track, trim: 0 }), leeway)
}

fn has_song_at_turn(plan: Plan) -> Bool { Outing(plan).title_at(Outing(plan).turn) != "No music" }

fn has_file_at_turn(plan: Plan) -> Bool {
  Mix(Outing(plan)).at(Outing(plan).turn).music?.file == "filed"
}

fn breaks_no_rule(before: Plan, after: Plan) -> Bool {
  silent_seconds(after) <= silent_seconds(before)
    and silent_in_mix(after) <= silent_in_mix(before)
    and (has_song_at_turn(after) or not has_song_at_turn(before))
    and (has_file_at_turn(after) or not has_file_at_turn(before))
}

fn are_last_songs_whole(plan: Plan) -> Bool {
  [plan.songs.last(), plan.songs.last_where(song => song.has_file(gone))].all(
    last => last?.played.seconds() == last?.length
  )
}

// The first plan, followed by this many files of about three and a half minutes.
fn sample_with_files(count: Int) -> Plan {
  var plan = first_plan()
  for at in 0..count {
    plan.add_song("Track {at + 1}", 170 + at * 37 % 70, Energy.all[at % 3])
    give_file(edit plan, 13 + at, "filed")
  }

  plan
}

// What she never loses.

test "no suggestion adds silence to her mix, whichever songs have files" (
  tracks: Tracks,
  leeway: Leeway,
  freedom: Freedom,
) {
  if tracks.all(track => track.source != :filed) { return }
  plan = plan_of_tracks(tracks, leeway)
  improved = improve(plan, gone, freedom, 1, tries: 100)
  expect silent_in_mix(improved) <= silent_in_mix(plan)
  expect silent_seconds(improved) <= silent_seconds(plan)
}

test "a suggestion doesn't put a song with no file at the turn, in place of one that she'd hear" {
  // The best scores would have the first song under the run, from 0:20 to 0:50.
  plan = plan_of_tracks(
    [whole(:typed, 30, :lively), whole(:filed, 20, :calm), whole(:typed, 40, :calm)],
    0,
  )
  improved = improve(plan, gone, Freedom.all[each(0..2)], 1, tries: 300)
  expect has_file_at_turn(improved) and fit.of(improved).cost <= fit.of(plan).cost
}

test "no suggestion trims the last song of her mix" (tracks: Tracks, freedom: Freedom) {
  plan = plan_of_tracks(tracks.map(track => Track { ..track, trim: 0 }), 10)
  expect are_last_songs_whole(improve(plan, gone, freedom, 1, tries: 100))
}

// The plain order.

test "a suggested order leaves no more silence in her mix than putting her files first" (
  tracks: Tracks,
  leeway: Leeway,
) {
  (plan, plain) = (plan_of_tracks(tracks, leeway), plain_order_of(tracks, leeway))
  if not plan.has_only_some_files(gone) or not breaks_no_rule(plan, plain) { return }
  improved = improve(plan, gone, :order_and_fades, 1, tries: 100)
  expect silent_in_mix(improved) <= silent_in_mix(plain)
}

test "the song at the turn is kept, even if putting her file first would leave less silence" {
  // To reach the turn, the file has to start so late that the first walk is nudged longer.
  tracks = [whole(:typed, 25), whole(:filed, 14), whole(:typed, 28)]
  (plan, plain) = (plan_of_tracks(tracks, 10), plain_order_of(tracks, 10))
  expect silent_in_mix(plain) == 56 and not has_file_at_turn(plain)
  improved = improve(plan, gone, :order_and_fades, 1, tries: 300)
  expect has_file_at_turn(improved) and silent_in_mix(improved) == 61
}

// How good the fit is.

test "with only some files, a suggestion is as good as any simple fit that keeps the rules" (
  tracks: [Track; 3],
  freedom: Freedom,
) {
  plan = plan_of_tracks(tracks, 0)
  if not plan.has_only_some_files(gone) { return }
  most = silent_in_mix(if freedom == :fades_only { plan } else { plain_order_of(tracks, 0) })
  cost = fit.of(improve(plan, gone, freedom, 1)).cost
  for simple in simple_fits(plan, freedom) {
    is_rival = are_last_songs_whole(simple)
      and breaks_no_rule(plan, simple)
      and silent_in_mix(simple) <= most
    if is_rival { expect cost <= fit.of(simple).cost }
  }
}

test "the search finds a better order that no single change leads to" {
  // Her file is at the turn if it follows the first song and 0:19 of the second, or all of the
  // second.
  first = Track { ..whole(:typed, 16), kept: 16 }
  second = Track { ..whole(:typed, 26, energy: :lively), trim: 7 }
  plan = plan_of_tracks([first, second, whole(:filed, 10, energy: :calm)], 0)
  expect improve(plan, gone, :order_and_fades, 1).songs.map(song => song.id) == [2, 3, 1]
}

test "with sixteen files, a spare that has none stays a spare, and every switch is still cued" {
  var plan = sample_with_files(16)
  for id in 2..=12 { plan.remove_song(id) }
  plan.move_song(1, 16)
  improved = improve(plan, gone, :order_and_fades, u64(each(0..8)))
  found = fit.of(improved)
  expect (silent_in_mix(improved), found.cued, found.lively_percent()) == (0, 8, 100)
}

test "too few files are all heard whole, and the other songs are fitted around them" {
  var plan = sample_with_files(4)
  plan.leeway = 0
  plan.move_song(13, 3)
  expect has_file_at_turn(plan)
  improved = improve(plan, gone, :order_and_fades, u64(each(0..4)))
  expect silent_in_mix(improved) == 1440 - (170 + 207 + 174 + 211) and has_file_at_turn(improved)
  expect fit.of(improved).cued >= 6
}

test "the largest plan is still improved when half of its songs have no file" {
  var plan = largest_plan()
  for id in 1..=60 by 2 { give_file(edit plan, id, "filed") }
  improved = improve(plan, gone, Freedom.all[each(0..2)], 1)
  expect fit.of(improved).cued > fit.of(plan).cued
  expect Outing(improved).mix_silence(gone) <= Outing(plan).mix_silence(gone)
}
