// Why songs that fill a workout's pieces make a flawless fit. Nothing here is built into the page.
import ./audible { Audible }
import ./flaws { cues_every_switch, has_music_at, has_no_flaw, is_lively_in }
import ./mix { Mix }
import ./nudge
import ./outing { Outing, is_song_change }
import ./pieces { Piece, are_cut_from, lies_in }
import ./plenty { are_filled, suits }
import ./promised
import ./song { Song }
import ./workout { total_time }

// The first songs play just when their pieces do, though the last of them may play on.
spec fn follows(outing: Outing, pieces: [Piece], audible: Audible) -> Bool {
  pieces.size <= outing.plays.size and every at in 0..pieces.size {
    play = outing.plays[at]
    suits(play.song, pieces[at].gait, audible)
      and play.start == pieces[at].start
      and (play.end == pieces[at].end or (play.end > pieces[at].end and at == pieces.size - 1))
  }
}

// A switch that's already on a song change stays there.
proof fn switches_stay(outing: Outing, count: Int) {
  require 0 <= count < outing.entered.size
  require every at in 1..outing.entered.size {
    is_song_change(outing.plays, total_time(outing.entered[..at]))
  }

  claim every at in 0..=count {
    total_time(outing.fitted[..at]) == total_time(outing.entered[..at])
  }

  if count > 0 { switches_stay(outing, count - 1) }
}

proof fn pieces_have_music(outing: Outing, pieces: [Piece], audible: Audible, at: Int) {
  require 0 <= at < pieces.size and follows(outing, pieces, audible)
  claim every second in 0..outing.plays[at].end { has_music_at(outing, second, audible) }

  if at > 0 { pieces_have_music(outing, pieces, audible, at - 1) }
}

proof fn follows_without_flaw(outing: Outing, pieces: [Piece], audible: Audible) {
  require outing.entered.size > 0 and are_cut_from(pieces, outing.entered)
  require follows(outing, pieces, audible)
  claim has_no_flaw(outing, audible)
  claim total_time(outing.fitted) <= outing.plays[pieces.size - 1].end
  claim total_time(outing.fitted[..outing.entered.size - 1])
    == total_time(outing.entered[..outing.entered.size - 1])

  prove every at in 1..outing.entered.size {
    is_song_change(outing.plays, total_time(outing.entered[..at]))
  }

  switches_stay(outing, outing.entered.size - 1)
  prove cues_every_switch(outing)
  spec last = outing.entered.size - 1
  spec end = outing.plays[pieces.size - 1].end
  prove total_time(outing.fitted)
    == total_time(outing.entered[..last]) + outing.fitted[last].seconds
  prove total_time(outing.entered)
    == total_time(outing.entered[..last]) + outing.entered[last].seconds
  prove end >= total_time(outing.entered)

  // Her last walk can't be drawn out to a spare's end, since this song's end comes first.
  if total_time(outing.fitted) > end {
    prove is_song_change(outing.plays, total_time(outing.fitted))
    prove pieces.size < outing.plays.size
    prove outing.plays[pieces.size].start == end
    prove is_song_change(outing.plays, end)
    prove not nudge.passes(
      end - total_time(outing.fitted[..last]),
      outing.entered[last],
      outing.fitted[last],
    )
  }

  prove total_time(outing.fitted) <= end
  pieces_have_music(outing, pieces, audible, pieces.size - 1)
  prove every run in 0..outing.fitted.size {
    every at in 0..outing.plays.size { is_lively_in(outing, run, outing.plays[at]) }
  } by {
    is_lively_under(outing, pieces, audible, run, at)
  }
}

// A song that isn't lively is in one of the walks, or else is a spare.
proof fn is_lively_under(outing: Outing, pieces: [Piece], audible: Audible, run: Int, at: Int) {
  require 0 <= run < outing.fitted.size and 0 <= at < outing.plays.size
  require are_cut_from(pieces, outing.entered) and follows(outing, pieces, audible)
  require every it in 0..outing.entered.size {
    total_time(outing.fitted[..it]) == total_time(outing.entered[..it])
  }

  require total_time(outing.fitted) <= outing.plays[pieces.size - 1].end
  claim is_lively_in(outing, run, outing.plays[at])

  prove every early in 0..=outing.entered.size {
    every late in early..=outing.entered.size {
      total_time(outing.entered[..early]) <= total_time(outing.entered[..late])
    }
  }

  if outing.fitted[run].gait == :run {
    if at < pieces.size and pieces[at].gait == :walk {
      prove any walk in 0..outing.entered.size {
        lies_in(pieces[at], outing.entered, walk) and walk != run
      }

      prove pieces[at].end <= total_time(outing.entered[..run])
        or total_time(outing.entered[..run + 1]) <= pieces[at].start
      prove total_time(outing.entered[..run]) < total_time(outing.entered)
    }
  }
}

// No switch moves, so only her last walk can be drawn out, and by her leeway at most. That brings
// her home by 70:30, which leaves plenty of the mix for the Home call.
const latest_finish = promised.longest_workout + promised.most_leeway

proof fn mix_fits(outing: Outing) {
  require total_time(outing.fitted) <= latest_finish and outing.entered.size > 0
  require every play in outing.plays {
    play.start >= total_time(outing.fitted) or play.end <= promised.longest_mix
  }

  claim if Mix(outing) returns made { made.refusal() is none }
}

pub proof fn filled_pieces_fit(
  outing: Outing,
  songs: [Song],
  pieces: [Piece],
  audible: Audible,
  must_be_saveable: Bool,
) {
  require 0 < total_time(outing.entered) <= promised.longest_workout
    and are_cut_from(pieces, outing.entered)
  require every at, interval in outing.entered {
    interval.seconds >= promised.shortest_piece
      and nudge.is_close(outing.fitted[at], interval, promised.most_leeway)
  }

  require outing.plays.map(play => play.song) == songs and are_filled(pieces, songs, audible)
  require if must_be_saveable {
    every at, piece in pieces {
      piece.start + songs[at].played.seconds() <= promised.longest_mix
    }
  }

  claim has_no_flaw(outing, audible) and has_music_at(outing, outing.turn, audible)
  claim if must_be_saveable and Mix(outing) returns made { made.refusal() is none }

  follows_without_flaw(outing, pieces, audible)
  if must_be_saveable { mix_fits(outing) }
}
