import ./helpers { six_minute_run }

test "a fit counts cued switches, lively running and silence" {
  // The run is from 2:00 to 8:00, and the music stops at 11:40 of 14:00.
  fit = of(six_minute_run([(120, :lively), (270, :lively), (310, :steady)]))
  expect (fit.cued, fit.switches) == (1, 2)
  expect fit.lively_percent() == 75 and fit.silence == 140
}

test "a switch that's nudged onto a change is cued" {
  fit = of(six_minute_run([(125, :calm), (355, :lively), (400, :calm)]))
  expect fit.cued == 2 and fit.running == 355 and fit.lively_percent() == 100
}

test "a lively song costs less under the run than under a walk" {
  right = of(six_minute_run([(120, :calm), (360, :lively), (360, :calm)]))
  wrong = of(six_minute_run([(120, :calm), (360, :calm), (360, :lively)]))
  expect right.cost < wrong.cost
}

expect of(six_minute_run([])).silence == 840
expect measure([], [], 0, six_minute_run([]).paces).0.lively_percent() == 0
