// With enough songs, a flawless fit needs no search. Each interval is cut into pieces of up to
// 3:00, and each piece gets a song of its own.
import ./audible { Audible }
import ./flaws { has_music_at, has_no_flaw }
import ./mix { Mix, longest_mix }
import ./outing { Outing }
import ./overrun { can_save }
import ./pieces { Piece, cut_up, is_song_sized, longest_piece, songs_needed }
import ./plan { Plan }
import ./plenty_lemmas { filled_pieces_fit }
import ./promised
import ./song { FileKey, Song, as_entered, shortest_play }
import ./workout { Gait }

// This leaves room in the mix for the song that brings her home.
const longest_workout = 4200

// Whether this song counts toward those that her runs need, or her walks.
pub fn suits(song: Song, gait: Gait, audible: Audible) -> Bool {
  song.length >= longest_piece
    and song.keeps.is_empty()
    and audible.has(song)
    and (song.energy == :lively) == (gait == :run)
}

fn stock(songs: [Song], gait: Gait, audible: Audible) -> Int {
  songs.count(song => suits(song, gait, audible))
}

pub fn has_enough(plan: Plan, lost: [FileKey]) -> Bool {
  intervals = plan.workout.intervals()
  audible = Audible(plan, lost)
  0 < workout.duration(intervals) <= longest_workout
    and intervals.all(interval => interval.seconds >= shortest_play)
    and stock(plan.songs, :run, audible) >= songs_needed(intervals, :run)
    and stock(plan.songs, :walk, audible) >= songs_needed(intervals, :walk)
}

pub fn fit(plan: Plan, lost: [FileKey]) -> Plan {
  proved require has_enough(plan, lost)
  claim result.workout == plan.workout
    and result.paces == plan.paces
    and result.leeway == plan.leeway
  claim is_permutation(result.songs.map(as_entered), plan.songs.map(as_entered))

  claim if Outing(result) returns outing {
    has_no_flaw(outing, Audible(plan, lost))
      and has_music_at(outing, outing.turn, Audible(plan, lost))
  }

  claim if can_save(plan) and Outing(result) returns outing and Mix(outing) returns made {
    made.refusal() is none
  }

  pieces = cut_up(plan.workout.intervals())
  audible = Audible(plan, lost)
  must_be_saveable = can_save(plan)
  fitted = plan.rearranged(fill(pieces, plan.songs, audible, must_be_saveable))
  prove if Outing(fitted) returns outing {
    has_no_flaw(outing, audible)
      and has_music_at(outing, outing.turn, audible)
      and if must_be_saveable and Mix(outing) returns made { made.refusal() is none }
  } by {
    filled_pieces_fit(Outing(fitted), fitted.songs, pieces, audible, must_be_saveable)
  }

  fitted
}

// The song suits this piece and lasts just as long, though the last may play on.
spec fn is_filled(pieces: [Piece], song: Song, at: Int, audible: Audible) -> Bool {
  extra = song.played.to - song.played.from - (pieces[at].end - pieces[at].start)
  suits(song, pieces[at].gait, audible) and (extra == 0 or (extra > 0 and at == pieces.size - 1))
}

pub spec fn are_filled(pieces: [Piece], songs: [Song], audible: Audible) -> Bool {
  pieces.size <= songs.size
    and every at in 0..pieces.size { is_filled(pieces, songs[at], at, audible) }
}

// Gives each piece a song, and puts the spares after them.
fn fill(pieces: [Piece], songs: [Song], audible: Audible, must_be_saveable: Bool) -> List<Song> {
  proved require every piece in pieces {
    is_song_sized(piece) and piece.end <= promised.longest_workout
  }

  proved require pieces.count(piece => piece.gait == :run) <= stock(songs, :run, audible)
  proved require pieces.count(piece => piece.gait == :walk) <= stock(songs, :walk, audible)
  claim is_permutation(result.map(as_entered), songs.map(as_entered))
  claim are_filled(pieces, result, audible)
  claim if must_be_saveable {
    every at, piece in pieces {
      piece.start + result[at].played.seconds() <= promised.longest_mix
    }
  }

  var spares: List<Song> = copy songs, chosen = List<Song>()
  for done, piece in pieces {
    invariant is_permutation(chosen.map(as_entered) + spares.map(as_entered), songs.map(as_entered))
    invariant pieces[done..].count(it => it.gait == :run) <= stock(spares, :run, audible)
    invariant pieces[done..].count(it => it.gait == :walk) <= stock(spares, :walk, audible)

    invariant chosen.size == done and every at in 0..done {
      is_filled(pieces, chosen[at], at, audible)
        and (pieces[at].start + chosen[at].played.seconds() <= promised.longest_mix
          or not must_be_saveable)
    }

    song = take_song(edit spares, piece.gait, audible)

    // The song that brings her home is left to finish, if the mix has room.
    seconds = if done < pieces.size - 1 {
      piece.end - piece.start
    } else if must_be_saveable {
      longest_mix - piece.start
    } else {
      song.length
    }

    chosen.push(song.lasting(seconds))
  }

  whole = spares.map(song => song.lasting(song.length))
  prove whole.map(as_entered) == spares.map(as_entered)
  prove (chosen + whole).map(as_entered) == chosen.map(as_entered) + spares.map(as_entered)
  chosen + whole
}

// Takes the first song that suits, though a walk has a calm one sooner than a steady one.
fn take_song(edit spares: List<Song>, gait: Gait, audible: Audible) -> Song {
  proved require stock(spares, gait, audible) > 0
  claim suits(result, gait, audible)
  claim any at, song in old spares { song == result and spares == (old spares).without(at) }

  at = spares.find_where(song => suits(song, gait, audible) and song.energy != :steady)
    else spares.find_where(song => suits(song, gait, audible))
    else panic("she has enough songs")
  spares.remove(at)
}
