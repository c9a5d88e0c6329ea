import ./helpers { small_plan }

test "with no music, the workout is as it was entered" {
  outing = Outing(small_plan([]))
  expect outing.legs().map(leg => (leg.end, leg.nudge)) == [(120, 0), (480, 0), (840, 0)]
  expect outing.turn == 360 and outing.play_at(360) is none
}

test "the turn allows for the nudges" {
  outing = Outing(small_plan([(128, :calm), (350, :lively), (400, :calm), (100, :calm)]))
  expect outing.legs().map(leg => (leg.end, leg.nudge)) == [(128, 8), (478, -10), (838, 0)]

  // In seconds of running, the route is 64 + 350 + 180 long. Half is 297, or 233 into the run.
  expect outing.turn == 128 + 233
  expect outing.heard().map(play => play.song.id) == [1, 2, 3]
  expect outing.is_cued(128) and not outing.is_cued(120)
}

test "a turn that falls on a change has the song that's starting" {
  outing = Outing(small_plan([(360, :calm), (100, :lively)]))
  expect outing.play_at(outing.turn)?.song.id == 2
}
