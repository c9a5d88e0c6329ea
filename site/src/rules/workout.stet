// The workout as the runner enters it, and the intervals that it unrolls into.
import json { Json }

pub const shortest_run = 10
pub const longest_interval = 7200
pub const most_repeats = 30

pub table Gait | label: Str {
  walk         | "Walk"
  run          | "Run"
}

pub data Interval { gait: Gait, seconds: Int } where seconds >= 1

pub type RunTime = Int where shortest_run <= it <= longest_interval
pub type WalkTime = Int where 0 <= it <= longest_interval
pub type Repeats = Int where 1 <= it <= most_repeats

// A run and the recovery walk after it, done one or more times.
pub data Round { run: RunTime, walk: WalkTime, repeats: Repeats = 1 }
pub Round is Json

pub data Workout { warm_up: WalkTime, rounds: List<Round>, cool_down: WalkTime }
pub Workout is Json

pub fn duration(intervals: [Interval]) -> Int { intervals.sum(interval => interval.seconds) }

spec fn time_spent(intervals: [Interval], gait: Gait) -> Int {
  intervals.sum(interval => if interval.gait == gait { interval.seconds } else { 0 })
}

// Neighbors of the same gait are joined, such as the last recovery and the cool-down, so that
// wherever two intervals meet the runner has something to do.
pub fn Workout.intervals(self) -> List<Interval> {
  claim time_spent(result, :run) == @rounds.sum(round => round.run * round.repeats)
  claim time_spent(result, :walk)
    == @warm_up + @rounds.sum(round => round.walk * round.repeats) + @cool_down

  var intervals = List<Interval>()
  add_time(edit intervals, :walk, @warm_up)
  for at, round in @rounds {
    invariant time_spent(intervals, :run) == @rounds[..at].sum(it => it.run * it.repeats)
    invariant time_spent(intervals, :walk)
      == @warm_up + @rounds[..at].sum(it => it.walk * it.repeats)

    add_round(edit intervals, round)
  }

  add_time(edit intervals, :walk, @cool_down)
  intervals
}

fn add_round(edit intervals: List<Interval>, round: Round) {
  claim time_spent(intervals, :run) == time_spent(old intervals, :run) + round.run * round.repeats
  claim time_spent(intervals, :walk)
    == time_spent(old intervals, :walk) + round.walk * round.repeats

  for done in 0..round.repeats {
    invariant time_spent(intervals, :run) == time_spent(old intervals, :run) + round.run * done
    invariant time_spent(intervals, :walk) == time_spent(old intervals, :walk) + round.walk * done

    add_time(edit intervals, :run, round.run)
    add_time(edit intervals, :walk, round.walk)
  }
}

fn add_time(edit intervals: List<Interval>, gait: Gait, seconds: Size) {
  if seconds == 0 { return }
  if intervals.last()?.gait == gait {
    intervals[intervals.size - 1].seconds += seconds
  } else {
    intervals.push(Interval { gait, seconds })
  }
}
