// Draws a dragged fade-out onto a switch that's near it, since no hand can hit the exact second.
import ./nudge
import ./outing { Outing, changes_in }
import ./plan { Plan }

// Given how long she has dragged this song to be, returns how long it should play.
pub fn to_switch(plan: Plan, id: Int, seconds: Int, within: Int) -> Int {
  outing = Outing(plan)
  start = outing.plays.first_where(play => play.song.id == id)?.start else return seconds

  // The later changes are left out, or their nudges would move the target as she drags.
  earlier = changes_in(outing.plays).filter(change => change <= start)
  var near = List<Int>(), end = 0
  for interval in nudge.to_music(outing.entered, earlier, plan.leeway) {
    end += interval.seconds
    if (end - start - seconds).abs() <= within { near.push(end - start) }
  }

  near.min_by(it => (it - seconds).abs()) else seconds
}
