import ./helpers { six_minute_run }

test "a turn at a song change names the new song, and one in silence names none" {
  at_change = headline(Outing(six_minute_run([(360, :calm), (100, :lively)])))
  expect at_change.1 == "Song 2" and at_change.2 == "Just as it comes on, at 6:00 on your watch."
  in_silence = headline(Outing(six_minute_run([(360, :calm)])))
  expect in_silence.0 == "Turn around at" and in_silence.1 == "6:00"
}

test "a turn on a switch hides neither" {
  var plan = six_minute_run([])
  plan.workout.warm_up = 1080
  expect as_text(Outing(plan)).ends_with("\n18:00 RUN\n18:00 TURN\n24:00 WALK\n30:00 HOME")
}

test "a spare song isn't on the card" {
  outing = Outing(six_minute_run([(840, :calm), (100, :lively)]))
  expect cues(outing).filter_map(cue => cue.song?.id) == [1]
}

test "if the song at the turn has played before, the card says which time to turn on" {
  var plan = six_minute_run([(100, :calm), (200, :lively), (100, :calm), (600, :calm)])
  plan.change_song(3, song => song.title = each("Song 1", "song 1"))
  plan.change_song(4, song => song.title = "Song 1")
  expect headline(Outing(plan)).2 == "1:00 after it comes on the 2nd time, at 6:00 on your watch."
}

test "a song that's on repeat is counted" {
  (length, which) = each((150, "3rd"), (100, "4th"), (35, "11th"), (18, "21st"))
  var plan = six_minute_run([])
  for _ in 0..25 { plan.add_song("Tin Roof", length, :lively) }
  expect headline(Outing(plan)).2.contains(" the {which} time,")
}
