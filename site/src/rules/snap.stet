// Draws a dragged fade-out onto a switch that's near it, since no hand can hit the exact second.
import ./outing { Outing }
import ./plan { Plan }

// Given how long she has dragged this song to be, returns how long it should play.
pub fn to_switch(plan: Plan, id: Int, seconds: Int, within: Int) -> Int {
  place = plan.songs.find_where(song => song.id == id) else return seconds

  // With this song last, neither it nor a later one nudges the target away as she drags.
  earlier = Outing(Plan { ..plan, songs: plan.songs[..place + 1] })
  start = earlier.plays[place].start
  near = earlier.legs().map(leg => leg.end - start).filter(it => (it - seconds).abs() <= within)
  near.min_by(it => (it - seconds).abs()) else seconds
}
