import ./helpers { run, walk }

test "rounds repeat, and the last recovery joins the cool-down" {
  rounds: List<Round> = [Round { run: 60, walk: 90, repeats: 2 }, Round { run: 180, walk: 30 }]
  intervals = Workout { warm_up: 300, rounds, cool_down: 200 }.intervals()
  expect intervals == [walk(300), run(60), walk(90), run(60), walk(90), run(180), walk(230)]
  expect duration(intervals) == 1010
}

test "runs with no walk between them are one run" {
  rounds: List<Round> = [Round { run: 60, walk: 0, repeats: 3 }]
  expect Workout { warm_up: 0, rounds, cool_down: 0 }.intervals() == [run(180)]
}

expect Workout { warm_up: 0, rounds: [], cool_down: 0 }.intervals().is_empty()
