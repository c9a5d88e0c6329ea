// A fit is flawless if every switch is on a song change, all her running has a lively song, and
// there's no silence. A song that isn't `audible` is silence.
import ./audible { Audible }
import ./outing { Leg, Outing, Play, is_playing, is_song_change }
import ./workout { total_time }

pub spec fn cues_every_switch(outing: Outing) -> Bool {
  every at in 1..outing.fitted.size {
    is_song_change(outing.plays, total_time(outing.fitted[..at]))
  }
}

// Whether this song is lively, or isn't heard while she runs in the interval at this place.
pub spec fn is_lively_in(outing: Outing, at: Int, play: Play) -> Bool {
  outing.fitted[at].gait == :walk
    or play.song.energy == :lively
    or play.end <= total_time(outing.fitted[..at])
    or total_time(outing.fitted[..at + 1]) <= play.start
}

spec fn runs_to_lively_songs(outing: Outing) -> Bool {
  every at in 0..outing.fitted.size {
    every play in outing.plays { is_lively_in(outing, at, play) }
  }
}

// This doesn't call `Audible.has`, so that the proofs would catch a slip there.
pub spec fn has_music_at(outing: Outing, second: Int, audible: Audible) -> Bool {
  any play in outing.plays {
    is_playing(play, second) and (play.song.has_file(audible.lost) or not audible.needs_file)
  }
}

pub spec fn has_no_flaw(outing: Outing, audible: Audible) -> Bool {
  cues_every_switch(outing)
    and runs_to_lively_songs(outing)
    and every second in 0..total_time(outing.fitted) { has_music_at(outing, second, audible) }
}

pub fn is_flawless(outing: Outing, audible: Audible) -> Bool {
  claim if result { has_no_flaw(outing, audible) }

  audible.silence_in(outing) == 0 and outing.legs().all(leg => {
    (leg.start == 0 or outing.is_cued(leg.start))
      and (leg.gait == :walk or is_all_lively(outing, leg))
  })
}

fn is_all_lively(outing: Outing, leg: Leg) -> Bool {
  outing.plays.all(
    play => play.song.energy == :lively or play.end <= leg.start or leg.end <= play.start
  )
}
