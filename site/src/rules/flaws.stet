// A fit is flawless if every switch is on a song change, all her running has a lively song, and
// there's no silence. If she `needs_file`, a song without its file is silence.
import ./outing { Leg, Outing, Play, is_playing, is_song_change }
import ./song { FileKey }
import ./workout { total_time }

pub spec fn cues_every_switch(trip: Outing) -> Bool {
  every at in 1..trip.fitted.size { is_song_change(trip.plays, total_time(trip.fitted[..at])) }
}

// Whether this song is lively, or isn't heard while she runs in the interval at this place.
pub spec fn is_lively_in(trip: Outing, at: Int, play: Play) -> Bool {
  trip.fitted[at].gait == :walk
    or play.song.energy == :lively
    or play.end <= total_time(trip.fitted[..at])
    or total_time(trip.fitted[..at + 1]) <= play.start
}

spec fn runs_to_lively_songs(trip: Outing) -> Bool {
  every at in 0..trip.fitted.size {
    every play in trip.plays { is_lively_in(trip, at, play) }
  }
}

pub spec fn has_music_at(trip: Outing, second: Int, needs_file: Bool, lost: [FileKey]) -> Bool {
  any play in trip.plays {
    is_playing(play, second) and (play.song.has_file(lost) or not needs_file)
  }
}

pub spec fn has_no_flaw(trip: Outing, needs_file: Bool, lost: [FileKey]) -> Bool {
  cues_every_switch(trip)
    and runs_to_lively_songs(trip)
    and every second in 0..total_time(trip.fitted) { has_music_at(trip, second, needs_file, lost) }
}

pub fn is_flawless(trip: Outing, needs_file: Bool, lost: [FileKey]) -> Bool {
  claim if result { has_no_flaw(trip, needs_file, lost) }

  silence = if needs_file { trip.mix_silence(lost) } else { trip.silence() }
  silence == 0 and trip.legs().all(leg => {
    (leg.start == 0 or trip.is_cued(leg.start)) and (leg.gait == :walk or is_all_lively(trip, leg))
  })
}

fn is_all_lively(trip: Outing, leg: Leg) -> Bool {
  trip.plays.all(
    play => play.song.energy == :lively or play.end <= leg.start or leg.end <= play.start
  )
}
