// Why songs that fill a workout's pieces make a flawless fit. Nothing here is built into the page.
import ./flaws { cues_every_switch, has_music_at, has_no_flaw, is_lively_in }
import ./mix { Mix }
import ./nudge
import ./outing { Outing, is_song_change }
import ./pieces { Piece, are_cut_from, lies_in }
import ./plenty { are_filled, suits }
import ./song { FileKey, Song }
import ./workout { total_time }

// The first songs play just when their pieces do, though the last of them may play on.
spec fn follows(trip: Outing, pieces: [Piece], needs_file: Bool, lost: [FileKey]) -> Bool {
  pieces.size <= trip.plays.size and every at in 0..pieces.size {
    play = trip.plays[at]
    suits(play.song, pieces[at].gait, needs_file, lost)
      and play.start == pieces[at].start
      and (play.end == pieces[at].end or (play.end > pieces[at].end and at == pieces.size - 1))
  }
}

// A switch that's already on a song change stays there.
proof fn switches_stay(trip: Outing, count: Int) {
  require 0 <= count < trip.entered.size
  require every at in 1..trip.entered.size {
    is_song_change(trip.plays, total_time(trip.entered[..at]))
  }

  claim every at in 0..=count {
    total_time(trip.fitted[..at]) == total_time(trip.entered[..at])
  }

  if count > 0 { switches_stay(trip, count - 1) }
}

proof fn pieces_have_music(
  trip: Outing,
  pieces: [Piece],
  needs_file: Bool,
  lost: [FileKey],
  at: Int,
) {
  require 0 <= at < pieces.size and follows(trip, pieces, needs_file, lost)
  claim every second in 0..trip.plays[at].end { has_music_at(trip, second, needs_file, lost) }

  if at > 0 { pieces_have_music(trip, pieces, needs_file, lost, at - 1) }
}

proof fn follows_without_flaw(trip: Outing, pieces: [Piece], needs_file: Bool, lost: [FileKey]) {
  require trip.entered.size > 0 and are_cut_from(pieces, trip.entered)
  require follows(trip, pieces, needs_file, lost)
  claim has_no_flaw(trip, needs_file, lost)
  claim total_time(trip.fitted) <= trip.plays[pieces.size - 1].end
  claim total_time(trip.fitted[..trip.entered.size - 1])
    == total_time(trip.entered[..trip.entered.size - 1])

  prove every at in 1..trip.entered.size {
    is_song_change(trip.plays, total_time(trip.entered[..at]))
  }

  switches_stay(trip, trip.entered.size - 1)
  prove cues_every_switch(trip)
  spec last = trip.entered.size - 1
  spec end = trip.plays[pieces.size - 1].end
  prove total_time(trip.fitted) == total_time(trip.entered[..last]) + trip.fitted[last].seconds
  prove total_time(trip.entered) == total_time(trip.entered[..last]) + trip.entered[last].seconds
  prove end >= total_time(trip.entered)

  // Her last walk can't be drawn out to a spare's end, since this song's end comes first.
  if total_time(trip.fitted) > end {
    prove is_song_change(trip.plays, total_time(trip.fitted))
    prove pieces.size < trip.plays.size
    prove trip.plays[pieces.size].start == end
    prove is_song_change(trip.plays, end)
    prove not nudge.passes(
      end - total_time(trip.fitted[..last]),
      trip.entered[last],
      trip.fitted[last],
    )
  }

  prove total_time(trip.fitted) <= end
  pieces_have_music(trip, pieces, needs_file, lost, pieces.size - 1)
  prove every run in 0..trip.fitted.size {
    every at in 0..trip.plays.size { is_lively_in(trip, run, trip.plays[at]) }
  } by {
    is_lively_under(trip, pieces, needs_file, lost, run, at)
  }
}

// A song that isn't lively is in one of the walks, or else is a spare.
proof fn is_lively_under(
  trip: Outing,
  pieces: [Piece],
  needs_file: Bool,
  lost: [FileKey],
  run: Int,
  at: Int,
) {
  require 0 <= run < trip.fitted.size and 0 <= at < trip.plays.size
  require are_cut_from(pieces, trip.entered) and follows(trip, pieces, needs_file, lost)
  require every it in 0..trip.entered.size {
    total_time(trip.fitted[..it]) == total_time(trip.entered[..it])
  }

  require total_time(trip.fitted) <= trip.plays[pieces.size - 1].end
  claim is_lively_in(trip, run, trip.plays[at])

  prove every early in 0..=trip.entered.size {
    every late in early..=trip.entered.size {
      total_time(trip.entered[..early]) <= total_time(trip.entered[..late])
    }
  }

  if trip.fitted[run].gait == :run {
    if at < pieces.size and pieces[at].gait == :walk {
      prove any walk in 0..trip.entered.size {
        lies_in(pieces[at], trip.entered, walk) and walk != run
      }

      prove pieces[at].end <= total_time(trip.entered[..run])
        or total_time(trip.entered[..run + 1]) <= pieces[at].start
      prove total_time(trip.entered[..run]) < total_time(trip.entered)
    }
  }
}

proof fn mix_fits(trip: Outing) {
  require total_time(trip.fitted) <= 4230 and trip.entered.size > 0
  require every play in trip.plays { play.start >= total_time(trip.fitted) or play.end <= 4500 }
  claim if Mix(trip) returns made { made.refusal() is none }
}

pub proof fn filled_pieces_fit(
  trip: Outing,
  songs: [Song],
  pieces: [Piece],
  needs_file: Bool,
  lost: [FileKey],
  must_be_saveable: Bool,
) {
  require 0 < total_time(trip.entered) <= 4200 and are_cut_from(pieces, trip.entered)
  require every at, interval in trip.entered {
    interval.seconds >= 10 and nudge.is_close(trip.fitted[at], interval, 30)
  }

  require trip.plays.map(play => play.song) == songs and are_filled(pieces, songs, needs_file, lost)
  require if must_be_saveable {
    every at, piece in pieces { piece.start + songs[at].played.seconds() <= 4500 }
  }

  claim has_no_flaw(trip, needs_file, lost) and has_music_at(trip, trip.turn, needs_file, lost)
  claim if must_be_saveable and Mix(trip) returns made { made.refusal() is none }

  follows_without_flaw(trip, pieces, needs_file, lost)
  if must_be_saveable { mix_fits(trip) }
}
