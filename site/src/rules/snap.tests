import ./helpers { six_minute_run }

test "a song snaps to where the earlier songs have put the switch" {
  plan = six_minute_run([(128, :calm), (355, :lively)])
  expect to_switch(plan, 2, each(355, 365), 5) == 360
  expect to_switch(plan, 2, 366, 5) == 366
  expect to_switch(plan, 1, 124, 5) == 120
}
