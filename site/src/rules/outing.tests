import ./helpers { six_minute_run }
import ./song { Part }

test "with no music, the workout is as it was entered" {
  outing = Outing(six_minute_run([]))
  expect outing.legs().map(leg => (leg.end, leg.nudge)) == [(120, 0), (480, 0), (840, 0)]
  expect outing.turn == 360 and outing.play_at(360) is none
}

test "the turn allows for the nudges" {
  outing = Outing(six_minute_run([(128, :calm), (350, :lively), (400, :calm), (100, :calm)]))
  expect outing.legs().map(leg => (leg.end, leg.nudge)) == [(128, 8), (478, -10), (838, 0)]

  // In seconds of running, the route is 64 + 350 + 180 long. Half is 297, or 233 into the run.
  expect outing.turn == 128 + 233
  expect outing.heard().map(play => play.song.id) == [1, 2, 3]
  expect outing.is_cued(128) and not outing.is_cued(120)
}

test "a turn that falls on a change has the song that's starting" {
  outing = Outing(six_minute_run([(360, :calm), (100, :lively)]))
  expect outing.play_at(outing.turn)?.song.id == 2
}

test "a kept part is missed if it ends after the nudged trip, whatever else is kept" {
  // She's home at 13:58, which is 6:00 into the third song.
  var plan = six_minute_run([(128, :calm), (350, :lively), (400, :calm)])
  to = each(360, 361)
  plan.change_song(3, song => song.keep(Part { from: 300, to }))
  plan.change_song(3, song => song.keep(Part { from: 0, to: 10 }))
  outing = Outing(plan)
  expect outing.misses_kept_part(outing.plays[2]) == (to == 361)
}
