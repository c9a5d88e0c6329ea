// Moves the switches between running and walking by a few seconds, onto song changes. This is the
// only code through which the music affects the workout.
import ./workout { Interval, total_time }

// How many seconds the runner lets an interval give to the music.
pub type Leeway = Int where 0 <= it <= 30

// The shortest and the longest that an interval may become.
pub fn limits(interval: Interval, leeway: Leeway) -> (Int, Int) {
  match interval.gait {
    :run => (interval.seconds - min(leeway, interval.seconds / 4), interval.seconds)
    :walk => (interval.seconds, interval.seconds + leeway)
  }
}

pub spec fn is_no_harder(fitted: Interval, entered: Interval) -> Bool {
  fitted.gait == entered.gait and match entered.gait {
    :run => fitted.seconds <= entered.seconds
    :walk => fitted.seconds >= entered.seconds
  }
}

pub spec fn is_close(fitted: Interval, entered: Interval, leeway: Int) -> Bool {
  -leeway <= fitted.seconds - entered.seconds <= leeway
    and 4 * fitted.seconds >= 3 * entered.seconds
}

// Whether a nudge takes an interval's end away from this second of it, or over it.
pub spec fn passes(second: Int, entered: Interval, fitted: Interval) -> Bool {
  entered.seconds <= second < fitted.seconds or fitted.seconds < second <= entered.seconds
}

// Given the seconds at which the songs end, in order, returns those at which another one starts.
pub fn song_changes(ends: [Int]) -> List<Int> {
  if ends.is_empty() { [] } else { ends[..ends.size - 1] }
}

// `changes` has the seconds at which one song ends and another starts.
pub fn to_music(entered: [Interval], changes: [Int], leeway: Leeway) -> List<Interval> {
  claim result.size == entered.size

  // No run is lengthened, and no walk is shortened.
  claim every at in 0..entered.size { is_no_harder(result[at], entered[at]) }

  // Nor is her training whittled away to suit the songs.
  claim every at in 0..entered.size { is_close(result[at], entered[at], leeway) }

  // An interval only changes in order to end on a song change.
  claim every at, interval in result {
    interval == entered[at] or changes.has(total_time(result[..at + 1]))
  }

  // And it's never moved off one, or past one.
  claim every at, interval in result {
    start = total_time(result[..at])
    every change in changes { not passes(change - start, entered[at], interval) }
  }

  var fitted = List<Interval>(), start = 0
  for interval in entered {
    invariant start == total_time(fitted)

    nudged = end_on_change(interval, start, changes, leeway)
    start += nudged.seconds
    fitted.push(nudged)
  }

  fitted
}

// Ends an interval on the nearest change that it's allowed to, or leaves it alone if there's none.
fn end_on_change(interval: Interval, start: Int, changes: [Int], leeway: Leeway) -> Interval {
  claim is_no_harder(result, interval) and is_close(result, interval, leeway)
  claim result == interval or changes.has(start + result.seconds)
  claim every change in changes { not passes(change - start, interval, result) }

  (shortest, longest) = limits(interval, leeway)
  in_reach = changes.filter(change => shortest <= change - start <= longest)
  nearest =
    in_reach.min_by(change => (change - start - interval.seconds).abs()) else return interval
  Interval { ..interval, seconds: nearest - start }
}
