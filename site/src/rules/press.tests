test "a press slips until it has gone far enough either way, and is then a drag for good" {
  direction = each(1.0, -1.0)
  var press = Press(100.0, 4.0)
  expect press.stage == :still
  for (across, stage) in [(0.0, Stage.slipped), (3.9, :slipped), (4.0, :dragged), (0.0, :dragged)] {
    press = press.moved_to(100.0 + direction * across)
    expect press.stage == stage
  }
}
