// Cuts a workout into pieces that any song of 3:00 can be trimmed to.
import ./promised
import ./song { shortest_play }
import ./workout { Gait, Interval, total_time }

pub const longest_piece = 180

pub data Piece { gait: Gait, start: Int, end: Int }

pub fn songs_needed(intervals: [Interval], gait: Gait) -> Int {
  claim result == needed(intervals, gait)

  intervals.sum(it => if it.gait == gait { it.seconds.ceil_div(longest_piece) } else { 0 })
}

// A song for each 3:00, or part of that, which is what adding 179 allows for. It's spelled out on
// purpose, so that it shares neither its rounding nor its constant with `songs_needed`.
spec fn needed(intervals: [Interval], gait: Gait) -> Int {
  intervals.sum(it => if it.gait == gait { (it.seconds + 179) / 180 } else { 0 })
}

pub spec fn lies_in(piece: Piece, intervals: [Interval], at: Int) -> Bool {
  piece.gait == intervals[at].gait
    and total_time(intervals[..at]) <= piece.start
    and piece.end <= total_time(intervals[..at + 1])
}

// Any song that counts can be trimmed to last just as long as this piece.
pub spec fn is_song_sized(piece: Piece) -> Bool {
  promised.shortest_piece <= piece.end - piece.start <= promised.longest_piece
}

// They go from 0:00 to this second with no gap, and each is the size of a song.
spec fn run_until(pieces: [Piece], end: Int) -> Bool {
  end == (if pieces.is_empty() { 0 } else { pieces[pieces.size - 1].end })
    and every at, piece in pieces {
      piece.start == (if at == 0 { 0 } else { pieces[at - 1].end }) and is_song_sized(piece)
    }
}

pub spec fn are_cut_from(pieces: [Piece], intervals: [Interval]) -> Bool {
  run_until(pieces, total_time(intervals))
    and (every piece in pieces {
      any at in 0..intervals.size { lies_in(piece, intervals, at) }
    })
    and every at in 0..intervals.size {
      any piece in pieces { piece.start == total_time(intervals[..at]) }
    }
}

pub fn cut_up(intervals: [Interval]) -> List<Piece> {
  proved require intervals.all(interval => interval.seconds >= shortest_play)
  claim are_cut_from(result, intervals)
  claim result.count(piece => piece.gait == :run) == needed(intervals, :run)
  claim result.count(piece => piece.gait == :walk) == needed(intervals, :walk)

  var pieces = List<Piece>(), start = 0
  for interval in intervals {
    pieces += share_out(interval, start)
    start += interval.seconds
  }

  pieces
}

// An interval's pieces are as even as they can be, so that none is a scrap.
fn share_out(interval: Interval, from: Int) -> List<Piece> {
  proved require interval.seconds >= shortest_play
  claim result.size == interval.seconds.ceil_div(longest_piece)
  claim result[result.size - 1].end == from + interval.seconds
  claim every at, piece in result {
    piece.gait == interval.gait
      and piece.start == (if at == 0 { from } else { result[at - 1].end })
      and is_song_sized(piece)
      and from <= piece.start
      and piece.end <= from + interval.seconds
  }

  (count, end) = (interval.seconds.ceil_div(longest_piece), from + interval.seconds)
  var pieces = List<Piece>(), start = from
  for done in 0..count {
    invariant promised.shortest_piece * (count - done)
      <= end - start
      <= promised.longest_piece * (count - done)

    seconds = (end - start) / (count - done)
    pieces.push(Piece { gait: interval.gait, start, end: start + seconds })
    start += seconds
  }

  pieces
}
