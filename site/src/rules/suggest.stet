// Suggests an order and fade points. `improve` says what every suggestion promises, and `choose`
// says which candidate wins.
import ./audible { Audible }
import ./fit
import ./flaws { has_no_flaw, is_flawless }
import ./mix { Mix }
import ./outing { Outing, is_music_in_mix, is_playing }
import ./overrun { can_save }
import ./plan { Plan }
import ./plenty { has_enough }
import ./search { Freedom, Wish }
import ./song { FileKey, Song, as_entered }

const usual_tries = 30_000

// Returns the plan unchanged if it finds nothing better. `lost` has the files that the browser
// no longer has.
pub fn improve(
  plan: Plan,
  lost: [FileKey],
  freedom: Freedom,
  seed: u64,
  tries: Size = usual_tries,
) -> Plan {
  // Only the songs change, and they're only reordered and trimmed. None is lost or repeated, and
  // each has the same kept parts as before.
  claim result.workout == plan.workout
    and result.paces == plan.paces
    and result.leeway == plan.leeway
  claim is_permutation(result.songs.map(as_entered), plan.songs.map(as_entered))

  // "Fit fades only" keeps her order, wherever the search wishes to put her songs.
  claim if freedom == :fades_only { result.songs.map(as_entered) == plan.songs.map(as_entered) }

  // If her card names a song to turn on, it still names one afterward.
  claim if turns_to_music(Outing(plan)) { turns_to_music(Outing(result)) }

  // And if she'd have heard it in her mix, she still hears one.
  claim if turns_to_music_in_mix(Outing(plan), lost) { turns_to_music_in_mix(Outing(result), lost) }

  // She never has more silence before she's home than she had.
  claim Outing(result).silence() <= Outing(plan).silence()

  // Nor does her mix, once she has a file to put in it.
  claim if plan.songs.any(song => song.has_file(lost)) {
    Outing(result).mix_silence(lost) <= Outing(plan).mix_silence(lost)
  }

  // If she could save her mix, she still can.
  claim if Mix(Outing(plan)).refusal() is none { Mix(Outing(result)).refusal() is none }

  // With enough songs, "Suggest a fit" cues every switch and gives all her running a lively song.
  claim if freedom == :order_and_fades and has_enough(plan, lost) {
    has_no_flaw(Outing(result), Audible(plan, lost))
  }

  // "Suggest a fit" leaves no more silence in her mix than the plain order, if that's allowed.
  // This doesn't call `is_allowed`, so that a slip there can't excuse itself.
  spec hers = Outing(plan)
  spec plain = Outing(overrun.trim(plan.in_plain_order(lost), plan))
  spec is_plain_allowed = plain.silence() <= hers.silence()
    and (turns_to_music(plain) or not turns_to_music(hers))
    and (turns_to_music_in_mix(plain, lost) or not turns_to_music_in_mix(hers, lost))
    and (Mix(plain).refusal() is none or Mix(hers).refusal() is not none)
  claim if freedom == :order_and_fades
      and is_plain_allowed
      and plan.songs.any(song => song.has_file(lost))
      and plan.songs.any(song => not song.has_file(lost)) {
    Outing(result).mix_silence(lost) <= plain.mix_silence(lost)
  }

  choose(plan, searched_fit(plan, lost, freedom, seed, tries), lost, freedom)
}

// There are four candidates. Her own plan stands until one of the others takes its place:
//
// 1. The search's does, if it's allowed and ranks better.
// 2. So does the plain order, which is only tried by "Suggest a fit", when only some songs have
//    files.
// 3. With enough songs, "Suggest a fit" has to be flawless, whatever that costs. If the best so far
//    isn't, she keeps her own plan if that is, and otherwise gets the built fit.
fn choose(hers: Plan, searched: Plan, lost: [FileKey], freedom: Freedom) -> Plan {
  may_reorder = freedom == :order_and_fades
  plain: Plan? = if may_reorder and hers.has_only_some_files(lost) {
    overrun.trim(hers.in_plain_order(lost), hers)
  } else {
    none
  }

  ranking = Ranking { lost, plain_silence: plain.map(order => Outing(order).mix_silence(lost)) }
  var best = hers
  if is_allowed(searched, hers, lost) and ranking.prefers(searched, best) { best = searched }
  if plain is some(order) and is_allowed(order, hers, lost) and ranking.prefers(order, best) {
    best = order
  }

  audible = Audible(hers, lost)
  if may_reorder and has_enough(hers, lost) and not is_flawless(Outing(best), audible) {
    best = if is_flawless(Outing(hers), audible) { hers } else { built_fit(hers, lost) }
  }

  best
}

// `plain_silence` is the silence in the mix of the plain order, if that's a candidate.
type Ranking { lost: [FileKey], plain_silence: Int? }

// Each second of silence in the mix beyond the plain order's outweighs any cost. `best` wins a tie.
fn Ranking.prefers(self, rival: Plan, best: Plan) -> Bool {
  spec winner = if result { rival } else { best }
  spec loser = if result { best } else { rival }
  claim if @plain_silence is some(wanted) {
    Outing(winner).mix_silence(@lost) <= max(wanted, Outing(loser).mix_silence(@lost))
  }

  (@excess_silence(rival), fit.of(rival).cost) < (@excess_silence(best), fit.of(best).cost)
}

fn Ranking.excess_silence(self, plan: Plan) -> Int {
  wanted = @plain_silence else return 0
  max(0, Outing(plan).mix_silence(@lost) - wanted)
}

fn is_allowed(candidate: Plan, hers: Plan, lost: [FileKey]) -> Bool {
  stays_saveable = not can_save(hers) or can_save(candidate)
  stays_saveable and keeps_music(candidate, hers, lost)
}

// Whether a candidate leaves her the music that she had, on the card and in her mix.
fn keeps_music(candidate: Plan, hers: Plan, lost: [FileKey]) -> Bool {
  (before, after) = (Outing(hers), Outing(candidate))
  if turns_to_music(before) and not turns_to_music(after) { return false }
  if turns_to_music_in_mix(before, lost) and not turns_to_music_in_mix(after, lost) { return false }
  if after.silence() > before.silence() { return false }
  not hers.has_any_file(lost) or after.mix_silence(lost) <= before.mix_silence(lost)
}

fn turns_to_music(outing: Outing) -> Bool {
  claim result == any play in outing.plays { is_playing(play, outing.turn) }

  outing.play_at(outing.turn) is not none
}

fn turns_to_music_in_mix(outing: Outing, lost: [FileKey]) -> Bool {
  claim result == is_music_in_mix(outing.plays, lost, outing.turn)

  outing.play_at(outing.turn) is some(play) and play.song.has_file(lost)
}

// The search is free to be clever, or wrong, since all that it returns is a wish for each song's
// place and length. The songs themselves decide how they may be trimmed.
fn searched_fit(plan: Plan, lost: [FileKey], freedom: Freedom, seed: u64, tries: Size) -> Plan {
  wishes = search.find_wishes(plan, lost, freedom, seed, tries)
  overrun.trim(plan.rearranged(arrange(plan.songs, wishes, freedom)), plan)
}

fn arrange(songs: [Song], wishes: Map<Int, Wish>, freedom: Freedom) -> List<Song> {
  claim is_permutation(result.map(as_entered), songs.map(as_entered))
  claim if freedom == :fades_only { result.map(as_entered) == songs.map(as_entered) }

  var arranged = List<Song>()
  for song in songs {
    arranged.push(song.lasting(wishes.get(song.id)?.seconds else song.length))
  }

  if freedom == :fades_only { return arranged }
  arranged.sort_by(song => wishes.get(song.id)?.place else songs.size)
  arranged
}

// It's checked like any other candidate, and the claims show that it always passes.
fn built_fit(plan: Plan, lost: [FileKey]) -> Plan {
  proved require has_enough(plan, lost)
  claim result.workout == plan.workout
    and result.paces == plan.paces
    and result.leeway == plan.leeway
  claim is_permutation(result.songs.map(as_entered), plan.songs.map(as_entered))
  claim has_no_flaw(Outing(result), Audible(plan, lost))
  claim is_allowed(result, plan, lost)
  claim if plan.has_any_file(lost) { Outing(result).mix_silence(lost) == 0 }

  built = plenty.fit(plan, lost)
  (before, after) = (Outing(plan), Outing(built))
  prove has_no_flaw(after, Audible(plan, lost))
  prove if is_music_in_mix(before.plays, lost, before.turn) { plan.has_any_file(lost) }
  prove if after.silence() returns silence { silence == 0 }
  prove if plan.has_any_file(lost) and after.mix_silence(lost) returns silence { silence == 0 }
  if is_allowed(built, plan, lost) { built } else { plan }
}
