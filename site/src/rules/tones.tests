test "each call has its beeps, its pitch and its length, at a third of full volume" {
  (call, beeps, hertz, seconds) = each(
    (Call.run, 3, 880, 1),
    (Call.walk, 1, 440, 1),
    (Call.turn, 6, 1320, 3),
    (Call.home, 1, 660, 2),
  )
  expect of(call).seconds == seconds
  wave = List.filled_by(seconds * 44_100, frame => sample(call, frame))
  expect whole(call).map(level => (level * 32_768.0).to_int() else 0) == wave
  expect 10_900 <= (wave.max() else 0) <= 10_923

  // In pieces of ten milliseconds, it starts and ends with sound, and stops between beeps.
  sounding = wave.chunks(441).map(piece => piece.any(level => level.abs() > 2000))
  expect sounding.first() == true and sounding.last() == true
  var starts = 1
  for at in 1..sounding.size {
    if sounding[at] and not sounding[at - 1] { starts += 1 }
  }

  expect starts == beeps

  var cycles_in_a_tenth = 0
  for frame in 1000..5410 {
    if wave[frame - 1] < 0 <= wave[frame] { cycles_in_a_tenth += 1 }
  }

  expect cycles_in_a_tenth * 10 == hertz
}
