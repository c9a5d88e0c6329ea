// What she has now, and mustn't lose to a suggestion, as the search sees it. These only steer the
// search, and suggest.stet checks its answer afresh.
import ./fades { Slot }
import ./fit { Sound }
import ./gaps { Gap }
import ./mix { latest_home, longest_mix }
import ./outing { Outing }
import ./overrun
import ./plan { Plan }
import ./song { FileKey }

pub type Limits {
  pub readonly most_card_silence: Int,
  pub readonly most_mix_silence: Int,
  must_be_saveable: Bool,
  needs_song_at_turn: Bool,
  needs_file_at_turn: Bool,
}

pub fn Limits.new(hers: Plan, lost: [FileKey]) -> Limits {
  outing = Outing(hers)
  at_turn = outing.play_at(outing.turn)
  Limits {
    most_card_silence: outing.silence(),
    most_mix_silence: outing.mix_silence(lost),
    must_be_saveable: overrun.can_save(hers),
    needs_song_at_turn: at_turn is not none,
    needs_file_at_turn: at_turn?.song.has_file(lost) == true,
  }
}

// Whether the mix is short enough, once the song that brings her home is trimmed.
pub fn Limits.allow_length(self, slots: [Slot], sounds: [Sound], home: Int) -> Bool {
  if not @must_be_saveable { return true }
  var start = 0
  for at, sound in sounds {
    if start >= home { break }
    if start + slots[at].shortest > longest_mix { return false }
    start += sound.seconds
  }

  home <= latest_home
}

// Whether she still has her music at the turn, and no more silence in her mix.
pub fn Limits.allow_mix(self, sounds: [Sound], silent: [Gap], turn: Int) -> Bool {
  if @needs_song_at_turn and sounds.sum(sound => sound.seconds) <= turn { return false }
  if @needs_file_at_turn and silent.any(gap => gap.start <= turn < gap.end) { return false }
  gaps.total(silent) <= @most_mix_silence
}
