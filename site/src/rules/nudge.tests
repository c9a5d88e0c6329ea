import ./helpers { run, walk }

test "a run ends early for a song, but never late" {
  expect to_music([run(60)], [50], 10) == [run(50)]
  expect to_music([run(60)], [49, 61], 10) == [run(60)]
}

test "a walk ends late for a song, but never early" {
  expect to_music([walk(90)], [100], 10) == [walk(100)]
  expect to_music([walk(90)], [89, 101], 10) == [walk(90)]
}

test "a nudge moves what follows, without taking time from it" {
  expect to_music([walk(90), run(60), walk(90)], [98, 250], 10) == [walk(98), run(60), walk(92)]
}

test "the nearest change wins, in whatever order they come" {
  expect to_music([run(60)], [58, 52, 58, 55], 10) == [run(58)]
}

test "a short run keeps three quarters of its time, however much leeway there is" {
  expect to_music([run(20)], [14], 30) == [run(20)]
  expect to_music([run(20)], [15], 30) == [run(15)]
}

expect to_music([run(60), walk(90)], [59, 151], 0) == [run(60), walk(90)]
expect to_music([run(60)], [], 30) == [run(60)]
