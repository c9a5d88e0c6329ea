// Where each second falls across the timeline.
import ./workout { Interval }

const margin_seconds = 20

pub type Scale { pub readonly seconds: Int } where seconds > 0

// There's room for every walk to take all of its leeway. So the scale doesn't depend on the songs,
// and holds still while one is being trimmed.
pub fn Scale.new(entered: [Interval], leeway: Int) -> Scale {
  walks = entered.count(interval => interval.gait == :walk)
  Scale { seconds: workout.duration(entered) + walks * leeway + margin_seconds }
}

pub fn Scale.percent(self, seconds: Int) -> F64 { 100.0 * F64(seconds) / F64(@seconds) }

// Round times for a ruler, with about this many at most.
pub fn Scale.marks(self, most: Int) -> List<Int> {
  step = [30, 60, 120, 300, 600, 1800].first_where(it => it * most >= @seconds)
    else (@seconds.ceil_div(most * 3600) * 3600)
  List.filled_by(@seconds.ceil_div(step), index => index * step)
}

expect Scale { seconds: 500 }.marks(5) == [0, 120, 240, 360, 480]
expect Scale { seconds: 900_000 }.marks(14).size <= 14
