// The workout as the runner enters it, and the intervals that it unrolls into.
import json { Json }

pub const shortest_run = 10
pub const longest_interval = 7200
pub const most_repeats = 30

pub table Gait | label: Str {
  walk         | "Walk"
  run          | "Run"
}

pub data Interval { gait: Gait, seconds: Int } where seconds >= 1

pub type RunTime = Int where shortest_run <= it <= longest_interval
pub type WalkTime = Int where 0 <= it <= longest_interval
pub type Repeats = Int where 1 <= it <= most_repeats

// A run and the recovery walk after it, done one or more times.
pub data Round { run: RunTime, walk: WalkTime, repeats: Repeats = 1 }
pub Round is Json

pub data Workout { warm_up: WalkTime, rounds: List<Round>, cool_down: WalkTime }
pub Workout is Json

pub spec fn total_time(intervals: [Interval]) -> Int { intervals.sum(interval => interval.seconds) }

pub fn duration(intervals: [Interval]) -> Int {
  claim result == total_time(intervals)

  intervals.sum(interval => interval.seconds)
}

spec fn time_spent(intervals: [Interval], gait: Gait) -> Int {
  intervals.sum(interval => if interval.gait == gait { interval.seconds } else { 0 })
}

// A stretch of time, spelled out as what she's doing in each of its seconds.
spec fn stretch(gait: Gait, seconds: Int) -> [Gait] { range_list(0, seconds).map(_ => gait) }

spec fn each_second(intervals: [Interval]) -> [Gait] {
  intervals.flat_map(interval => stretch(interval.gait, interval.seconds))
}

spec fn repeated(round: Round, times: Int) -> [Gait] {
  if times <= 0 { return [] }
  repeated(round, times - 1) + stretch(:run, round.run) + stretch(:walk, round.walk)
}

spec fn in_turn(rounds: [Round]) -> [Gait] {
  rounds.flat_map(round => repeated(round, round.repeats))
}

spec fn alternate(intervals: [Interval]) -> Bool {
  every at in 1..intervals.size { intervals[at - 1].gait != intervals[at].gait }
}

// Neighbors of the same gait are joined, such as the last recovery and the cool-down, so that
// wherever two intervals meet the runner has something to do.
pub fn Workout.intervals(self) -> List<Interval> {
  // In every second she does what she entered, so no time moves from one run or walk to another.
  claim each_second(result)
    == stretch(:walk, @warm_up) + in_turn(@rounds) + stretch(:walk, @cool_down)

  // No interval is split in two, which would give it twice the leeway.
  claim alternate(result)

  claim time_spent(result, :run) == @rounds.sum(round => round.run * round.repeats)
  claim time_spent(result, :walk)
    == @warm_up + @rounds.sum(round => round.walk * round.repeats) + @cool_down

  var intervals = List<Interval>()
  add_time(edit intervals, :walk, @warm_up)
  for at, round in @rounds {
    invariant each_second(intervals) == stretch(:walk, @warm_up) + in_turn(@rounds[..at])
    invariant time_spent(intervals, :run) == @rounds[..at].sum(it => it.run * it.repeats)
    invariant time_spent(intervals, :walk)
      == @warm_up + @rounds[..at].sum(it => it.walk * it.repeats)

    add_round(edit intervals, round)
  }

  add_time(edit intervals, :walk, @cool_down)
  intervals
}

fn add_round(edit intervals: List<Interval>, round: Round) {
  proved require alternate(intervals)
  claim alternate(intervals)
  claim each_second(intervals) == each_second(old intervals) + repeated(round, round.repeats)
  claim time_spent(intervals, :run) == time_spent(old intervals, :run) + round.run * round.repeats
  claim time_spent(intervals, :walk)
    == time_spent(old intervals, :walk) + round.walk * round.repeats

  for done in 0..round.repeats {
    invariant time_spent(intervals, :run) == time_spent(old intervals, :run) + round.run * done
    invariant time_spent(intervals, :walk) == time_spent(old intervals, :walk) + round.walk * done

    add_time(edit intervals, :run, round.run)
    add_time(edit intervals, :walk, round.walk)
  }
}

fn add_time(edit intervals: List<Interval>, gait: Gait, seconds: Size) {
  claim each_second(intervals) == each_second(old intervals) + stretch(gait, seconds)

  if seconds == 0 { return }
  if intervals.last()?.gait == gait {
    intervals[intervals.size - 1].seconds += seconds
  } else {
    intervals.push(Interval { gait, seconds })
  }
}
