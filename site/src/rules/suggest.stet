// Suggests an order and fade points. The search is free to be clever, or wrong, since all that it
// returns is a wish for each song's place and length. The songs themselves decide what's allowed.
import ./audible { Audible }
import ./fit
import ./flaws { has_no_flaw, is_flawless }
import ./mix { Mix }
import ./outing { Outing, is_music_in_mix, is_playing }
import ./overrun { can_save }
import ./plan { Plan }
import ./plenty { has_enough }
import ./search { Freedom, Wish }
import ./song { FileKey, Song, as_entered }

const usual_tries = 30_000

fn turns_to_music(outing: Outing) -> Bool {
  claim result == any play in outing.plays { is_playing(play, outing.turn) }

  outing.play_at(outing.turn) is not none
}

fn turns_to_music_in_mix(outing: Outing, lost: [FileKey]) -> Bool {
  claim result == is_music_in_mix(outing.plays, lost, outing.turn)

  outing.play_at(outing.turn) is some(play) and play.song.has_file(lost)
}

// Whether a suggestion leaves her the music that she had, on the card and in a mix that she can
// save.
fn keeps_music(plan: Plan, suggested: Plan, lost: [FileKey]) -> Bool {
  if can_save(plan) and not can_save(suggested) { return false }
  (before, after) = (Outing(plan), Outing(suggested))
  if turns_to_music(before) and not turns_to_music(after) { return false }
  if turns_to_music_in_mix(before, lost) and not turns_to_music_in_mix(after, lost) { return false }
  if after.silence() > before.silence() { return false }
  if not plan.has_any_file(lost) { return true }
  after.mix_silence(lost) <= before.mix_silence(lost)
}

// Returns the plan unchanged if it finds nothing better. `lost` has the files that the browser
// no longer has.
pub fn improve(
  plan: Plan,
  lost: [FileKey],
  freedom: Freedom,
  seed: u64,
  tries: Size = usual_tries,
) -> Plan {
  // Only the songs change, and they're only reordered and trimmed. None is lost or repeated, and
  // each has the same kept parts as before.
  claim result.workout == plan.workout
    and result.paces == plan.paces
    and result.leeway == plan.leeway
  claim is_permutation(result.songs.map(as_entered), plan.songs.map(as_entered))

  // "Fit fades only" keeps her order, wherever the search wishes to put her songs.
  claim if freedom == :fades_only { result.songs.map(as_entered) == plan.songs.map(as_entered) }

  // If her card names a song to turn on, it still names one afterward.
  claim if turns_to_music(Outing(plan)) { turns_to_music(Outing(result)) }

  // And if she'd have heard it in her mix, she still hears one.
  claim if turns_to_music_in_mix(Outing(plan), lost) { turns_to_music_in_mix(Outing(result), lost) }

  // She never has more silence before she's home than she had.
  claim Outing(result).silence() <= Outing(plan).silence()

  // Nor does her mix, once she has a file to put in it.
  claim if plan.songs.any(song => song.has_file(lost)) {
    Outing(result).mix_silence(lost) <= Outing(plan).mix_silence(lost)
  }

  // If she could save her mix, she still can.
  claim if Mix(Outing(plan)).refusal() is none { Mix(Outing(result)).refusal() is none }

  // With enough songs, "Suggest a fit" cues every switch and gives all her running a lively song.
  claim if freedom == :order_and_fades and has_enough(plan, lost) {
    has_no_flaw(Outing(result), Audible(plan, lost))
  }

  // "Suggest a fit" leaves no more than if her files came first, unless that would break a rule.
  spec hers = Outing(plan)
  spec plain = Outing(overrun.trim(plan.files_first(lost), plan))
  spec is_plain_allowed = plain.silence() <= hers.silence()
    and (turns_to_music(plain) or not turns_to_music(hers))
    and (turns_to_music_in_mix(plain, lost) or not turns_to_music_in_mix(hers, lost))
    and (Mix(plain).refusal() is none or Mix(hers).refusal() is not none)
  claim if freedom == :order_and_fades
      and is_plain_allowed
      and plan.songs.any(song => song.has_file(lost))
      and plan.songs.any(song => not song.has_file(lost)) {
    Outing(result).mix_silence(lost) <= plain.mix_silence(lost)
  }

  found = best_found(plan, lost, freedom, seed, tries)
  if freedom == :fades_only or not has_enough(plan, lost) { return found }
  audible = Audible(plan, lost)
  if is_flawless(Outing(found), audible) { return found }
  if is_flawless(Outing(plan), audible) { plan } else { built_fit(plan, lost) }
}

// It's checked like any other suggestion, and the claims show that it always passes.
fn built_fit(plan: Plan, lost: [FileKey]) -> Plan {
  proved require has_enough(plan, lost)
  claim result.workout == plan.workout
    and result.paces == plan.paces
    and result.leeway == plan.leeway
  claim is_permutation(result.songs.map(as_entered), plan.songs.map(as_entered))
  claim has_no_flaw(Outing(result), Audible(plan, lost))
  claim keeps_music(plan, result, lost)
  claim if plan.has_any_file(lost) { Outing(result).mix_silence(lost) == 0 }

  built = plenty.fit(plan, lost)
  (before, after) = (Outing(plan), Outing(built))
  prove has_no_flaw(after, Audible(plan, lost))
  prove if is_music_in_mix(before.plays, lost, before.turn) { plan.has_any_file(lost) }
  prove if after.silence() returns silence { silence == 0 }
  prove if plan.has_any_file(lost) and after.mix_silence(lost) returns silence { silence == 0 }
  if keeps_music(plan, built, lost) { built } else { plan }
}

// The best of her own plan, the search's and the plain order.
fn best_found(plan: Plan, lost: [FileKey], freedom: Freedom, seed: u64, tries: Size) -> Plan {
  wishes = search.find_wishes(plan, lost, freedom, seed, tries)
  suggested = overrun.trim(plan.rearranged(arrange(plan.songs, wishes, freedom)), plan)
  is_allowed = keeps_music(plan, suggested, lost)
  if freedom == :fades_only or not plan.has_only_some_files(lost) {
    return if is_allowed and fit.of(suggested).cost < fit.of(plan).cost { suggested } else { plan }
  }

  files_first = overrun.trim(plan.files_first(lost), plan)
  wanted = Outing(files_first).mix_silence(lost)
  best = if is_allowed { better_of(plan, suggested, lost, wanted) } else { plan }
  if not keeps_music(plan, files_first, lost) { return best }
  better_of(best, files_first, lost, wanted)
}

// A second of silence in the mix beyond what's `wanted` outweighs any fit. The first wins a tie.
fn better_of(first: Plan, second: Plan, lost: [FileKey], wanted: Int) -> Plan {
  claim identical(result, first) or identical(result, second)
  claim Outing(result).mix_silence(lost) <= max(wanted, Outing(first).mix_silence(lost))
  claim Outing(result).mix_silence(lost) <= max(wanted, Outing(second).mix_silence(lost))

  first_rank = (max(wanted, Outing(first).mix_silence(lost)), fit.of(first).cost)
  second_rank = (max(wanted, Outing(second).mix_silence(lost)), fit.of(second).cost)
  if second_rank < first_rank { second } else { first }
}

fn arrange(songs: [Song], wishes: Map<Int, Wish>, freedom: Freedom) -> List<Song> {
  claim is_permutation(result.map(as_entered), songs.map(as_entered))
  claim if freedom == :fades_only { result.map(as_entered) == songs.map(as_entered) }

  var arranged = List<Song>()
  for song in songs {
    arranged.push(song.lasting(wishes.get(song.id)?.seconds else song.length))
  }

  if freedom == :fades_only { return arranged }
  arranged.sort_by(song => wishes.get(song.id)?.place else songs.size)
  arranged
}
