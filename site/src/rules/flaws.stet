// A fit is flawless if every switch is on a song change, all her running has a lively song, and
// there's no silence. If she `needs_file`, a song without its file is silence.
import ./outing { Leg, Outing, Play, is_playing, is_song_change }
import ./song { FileKey }
import ./workout { total_time }

pub spec fn cues_every_switch(outing: Outing) -> Bool {
  every at in 1..outing.fitted.size {
    is_song_change(outing.plays, total_time(outing.fitted[..at]))
  }
}

// Whether this song is lively, or isn't heard while she runs in the interval at this place.
pub spec fn is_lively_in(outing: Outing, at: Int, play: Play) -> Bool {
  outing.fitted[at].gait == :walk
    or play.song.energy == :lively
    or play.end <= total_time(outing.fitted[..at])
    or total_time(outing.fitted[..at + 1]) <= play.start
}

spec fn runs_to_lively_songs(outing: Outing) -> Bool {
  every at in 0..outing.fitted.size {
    every play in outing.plays { is_lively_in(outing, at, play) }
  }
}

pub spec fn has_music_at(outing: Outing, second: Int, needs_file: Bool, lost: [FileKey]) -> Bool {
  any play in outing.plays {
    is_playing(play, second) and (play.song.has_file(lost) or not needs_file)
  }
}

pub spec fn has_no_flaw(outing: Outing, needs_file: Bool, lost: [FileKey]) -> Bool {
  cues_every_switch(outing)
    and runs_to_lively_songs(outing)
    and every second in 0..total_time(outing.fitted) {
      has_music_at(outing, second, needs_file, lost)
    }
}

pub fn is_flawless(outing: Outing, needs_file: Bool, lost: [FileKey]) -> Bool {
  claim if result { has_no_flaw(outing, needs_file, lost) }

  silence = if needs_file { outing.mix_silence(lost) } else { outing.silence() }
  silence == 0 and outing.legs().all(leg => {
    (leg.start == 0 or outing.is_cued(leg.start))
      and (leg.gait == :walk or is_all_lively(outing, leg))
  })
}

fn is_all_lively(outing: Outing, leg: Leg) -> Bool {
  outing.plays.all(
    play => play.song.energy == :lively or play.end <= leg.start or leg.end <= play.start
  )
}
