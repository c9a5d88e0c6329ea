// With enough songs, a flawless fit needs no search. Each interval is cut into pieces of up to
// 3:00, and each piece gets a song of its own.
import ./mix { longest_mix }
import ./outing { Leg, Outing }
import ./overrun { can_save }
import ./plan { Plan }
import ./song { FileKey, Song, as_entered, shortest_play }
import ./workout { Gait, Interval }

const longest_piece = 180

// This leaves room in the mix for the song that brings her home.
const longest_workout = 4200

// Whether this song counts toward those that her runs need, or her walks.
fn suits(song: Song, gait: Gait, needs_file: Bool, lost: [FileKey]) -> Bool {
  song.length >= longest_piece
    and song.keeps.is_empty()
    and (song.has_file(lost) or not needs_file)
    and (song.energy == :lively) == (gait == :run)
}

fn songs_needed(intervals: [Interval], gait: Gait) -> Int {
  intervals.sum(it => if it.gait == gait { it.seconds.ceil_div(longest_piece) } else { 0 })
}

pub fn has_enough(plan: Plan, lost: [FileKey]) -> Bool {
  intervals = plan.workout.intervals()
  needs_file = plan.songs.any(song => song.has_file(lost))
  0 < workout.duration(intervals) <= longest_workout
    and intervals.all(interval => interval.seconds >= shortest_play)
    and Gait.all.all(gait => {
      plan.songs.count(song => suits(song, gait, needs_file, lost)) >= songs_needed(intervals, gait)
    })
}

// Every switch is on a song change, all her running has a lively song, and there's no silence.
pub fn is_flawless(plan: Plan, lost: [FileKey]) -> Bool {
  trip = Outing(plan)
  trip.silence() == 0
    and (trip.mix_silence(lost) == 0 or not plan.songs.any(song => song.has_file(lost)))
    and trip.legs().all(leg => leg.start == 0 or trip.is_cued(leg.start))
    and trip.legs().all(leg => leg.gait == :walk or is_all_lively(trip, leg))
}

fn is_all_lively(trip: Outing, leg: Leg) -> Bool {
  trip.plays.all(
    play => play.song.energy == :lively or play.end <= leg.start or leg.end <= play.start
  )
}

pub fn fit(plan: Plan, lost: [FileKey]) -> Plan {
  require has_enough(plan, lost)

  pieces = cut_up(plan.workout.intervals())
  needs_file = plan.songs.any(song => song.has_file(lost))
  var spares = plan.songs.map(song => song.lasting(song.length)), songs = List<Song>()
  for at, piece in pieces {
    song = take_song(edit spares, piece.gait, needs_file, lost)

    // The song that brings her home is left to finish.
    is_last = at == pieces.size - 1
    songs.push(if is_last { song } else { song.lasting(piece.end - piece.start) })
  }

  overrun.trim(plan.rearranged(songs + spares), plan)
}

data Piece { gait: Gait, start: Int, end: Int }

// An interval's pieces are as even as they can be, so that none is a scrap.
fn cut_up(intervals: [Interval]) -> List<Piece> {
  var pieces = List<Piece>(), start = 0
  for interval in intervals {
    end = start + interval.seconds
    for left in reverse 1..=interval.seconds.ceil_div(longest_piece) {
      seconds = (end - start) / left
      pieces.push(Piece { gait: interval.gait, start, end: start + seconds })
      start += seconds
    }
  }

  pieces
}

// Takes the first song that suits, though a walk has a calm one sooner than a steady one.
fn take_song(edit spares: List<Song>, gait: Gait, needs_file: Bool, lost: [FileKey]) -> Song {
  at = spares.find_where(song => suits(song, gait, needs_file, lost) and song.energy != :steady)
    else spares.find_where(song => suits(song, gait, needs_file, lost))
    else panic("she has enough songs")
  spares.remove(at)
}
