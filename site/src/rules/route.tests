import ./helpers { run, walk }

const paces = Paces { run: 360, walk: 720 }

test "the turn is at half the distance, and not at half the time" {
  // Twelve minutes of running is 2 km, and twelve of walking is 1 km.
  expect paces.show(length([run(720), walk(720)], paces)) == "3.00 km"
  expect turnaround([run(720), walk(720)], paces) == 540
  expect turnaround([walk(720), run(720)], paces) == 900
  expect paces.show(distance_at([walk(720), run(720)], paces, 900)) == "1.50 km"
}

expect turnaround([run(360), walk(720)], paces) == 360
expect turnaround([], paces) == 0

test "no other second is nearer to halfway" (steps: List<(Gait, u8)>, chosen: Paces) {
  intervals = steps.map(((gait, seconds)) => Interval { gait, seconds: Int(seconds) + 1 })

  // This model goes a second at a time, in kilometers.
  var gone = 0.0, marks: List<F64> = [0.0]
  for interval in intervals {
    for _ in 0..interval.seconds {
      gone += 1.0 / F64(if interval.gait == :run { chosen.run } else { chosen.walk })
      marks.push(gone)
    }
  }

  turn = turnaround(intervals, chosen)
  miss = (marks[turn] - gone / 2.0).abs()
  expect marks.all(mark => miss <= (mark - gone / 2.0).abs() + 1e-9)
  at_turn = F64(distance_at(intervals, chosen, turn)) / F64(chosen.kilometer())
  expect (at_turn - marks[turn]).abs() < 1e-9
}
