// How far the runner gets on an out-and-back route, and when she should turn.
//
// Distance is counted in ticks, and a kilometer has as many ticks as the two paces multiplied
// together. A second at either pace is then a whole number of ticks, so nothing is rounded until
// it's shown.
import json { Json }
import ./workout { Gait, Interval, total_time }

// A pace is in seconds for each kilometer.
pub const fastest_pace = 120
pub const slowest_pace = 1800

pub type Pace = Int where fastest_pace <= it <= slowest_pace

pub data Paces { run: Pace, walk: Pace }
pub Paces is Json

// The ticks that are covered in one second.
fn Paces.speed(self, gait: Gait) -> Int {
  // Keeping this speed up for as long as the gait's pace says covers exactly a kilometer.
  claim result > 0 and result * (if gait == :run { @run } else { @walk }) == @kilometer()

  match gait {
    :run => @walk
    :walk => @run
  }
}

pub fn Paces.kilometer(self) -> Int { @run * @walk }

// Writes a distance as in "1.85 km".
pub fn Paces.show(self, ticks: Int) -> Text { "{(F64(ticks) / F64(@kilometer())).to_fixed(2)} km" }

pub spec fn planned(intervals: [Interval], paces: Paces) -> Int {
  intervals.sum(interval => interval.seconds * paces.speed(interval.gait))
}

pub spec fn covered(intervals: [Interval], paces: Paces, second: Int) -> Int {
  first = intervals.first() else return 0
  speed = paces.speed(first.gait)
  if second <= first.seconds { return second * speed }
  first.seconds * speed + covered(intervals[1..], paces, second - first.seconds)
}

// Turning at this second brings her to within one second's travel of her door.
pub spec fn is_halfway(intervals: [Interval], paces: Paces, second: Int) -> Bool {
  way_out = covered(intervals, paces, second)
  way_back = planned(intervals, paces) - way_out
  one_second = max(paces.speed(:run), paces.speed(:walk))
  way_out - way_back <= one_second and way_back - way_out <= one_second
}

pub fn length(intervals: [Interval], paces: Paces) -> Int {
  claim result == planned(intervals, paces)

  intervals.sum(interval => interval.seconds * paces.speed(interval.gait))
}

// How far she has gone by this second, counting both the way out and the way back.
pub fn distance_at(intervals: [Interval], paces: Paces, second: Int) -> Int {
  // The dot goes by the same measure as the turn.
  claim result == covered(intervals, paces, max(second, 0))

  // It's at her door when she leaves and when the workout ends, and at no time between.
  claim if second <= 0 { result == 0 }
  claim if second >= total_time(intervals) { result == planned(intervals, paces) }
  claim if 0 < second < total_time(intervals) { 0 < result < planned(intervals, paces) }

  proof covered_from_door_to_door(intervals, paces, max(second, 0))
  var distance = 0, start = 0
  for at, interval in intervals {
    invariant distance + covered(intervals[at..], paces, max(second - start, 0))
      == covered(intervals, paces, max(second, 0))

    distance += (second - start).clamp(0, interval.seconds) * paces.speed(interval.gait)
    start += interval.seconds
  }

  distance
}

// The second at which to turn for home.
pub fn turnaround(intervals: [Interval], paces: Paces) -> Int {
  claim is_halfway(intervals, paces, result)

  // She's never told to turn before she has left, or after the workout is over.
  claim 0 <= result <= total_time(intervals)
  claim if intervals.last() is some(last) and last.seconds > 1 { result < total_time(intervals) }

  whole = length(intervals, paces)
  var distance = 0, start = 0
  for at, interval in intervals {
    invariant distance == planned(intervals[..at], paces) and 2 * distance <= whole

    speed = paces.speed(interval.gait)
    if 2 * (distance + interval.seconds * speed) >= whole {
      // Adding half of the divisor rounds to the nearest second.
      into = (whole - 2 * distance + speed) / (2 * speed)
      proof covered_within(intervals, paces, at, into)
      return start + into
    }

    distance += interval.seconds * speed
    start += interval.seconds
  }

  start
}

// Partway through an interval, she has covered all of the earlier ones and that much of this one.
proof fn covered_within(intervals: [Interval], paces: Paces, at: Int, into: Int) {
  require 0 <= at < intervals.size and 0 <= into <= intervals[at].seconds

  spec start = total_time(intervals[..at])
  spec partway = into * paces.speed(intervals[at].gait)
  claim covered(intervals, paces, start + into) == planned(intervals[..at], paces) + partway

  if at > 0 { covered_within(intervals[1..], paces, at - 1, into) }
}

proof fn covered_from_door_to_door(intervals: [Interval], paces: Paces, second: Int) {
  spec gone = covered(intervals, paces, second)
  claim if second == 0 { gone == 0 }
  claim if second >= total_time(intervals) { gone == planned(intervals, paces) }
  claim if 0 < second < total_time(intervals) { 0 < gone < planned(intervals, paces) }

  if intervals.first() is some(first) {
    covered_from_door_to_door(intervals[1..], paces, second - first.seconds)
  }
}
