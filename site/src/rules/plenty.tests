import ./helpers { fade_points, give_file, three_minute_run }
import ./song { Energy, Part }
import ./workout { Round, Workout }

// She walks 2:00, runs 3:00 and walks 2:00, and has a song of 3:00 for each.
fn a_song_for_each_interval() -> Plan {
  three_minute_run([(180, :lively), (180, :steady), (180, :calm)])
}

test "a song doesn't count if it's under 3:00, has a kept part, or is of the other energy" {
  var plan = a_song_for_each_interval()
  expect has_enough(plan, [])
  id = each(1..=3)
  match each(0..3) {
    0 => plan.change_song(id, song => song.set_length(179))
    1 => plan.change_song(id, song => song.keep(Part { from: 0, to: 1 }))
    else => plan.change_song(id, song => song.energy = if id == 1 { :steady } else { :lively })
  }

  expect not has_enough(plan, [])
}

test "once any song has its file, only those that have theirs count" {
  var plan = a_song_for_each_interval()
  for id in 1..=3 {
    give_file(edit plan, id, "{id}")
    expect has_enough(plan, []) == (id == 3)
  }

  expect not has_enough(plan, ["2"]) and has_enough(plan, ["1", "2", "3"])
}

test "an interval needs a song for each 3:00 or part of that" {
  var plan = a_song_for_each_interval()
  plan.workout.rounds[0].run = 181
  expect not has_enough(plan, [])
  plan.add_song("Another", 180, :lively)
  expect has_enough(plan, [])
}

test "the promise is for workouts of up to 70:00, with no interval under 0:10" {
  var plan = three_minute_run(List.filled_by(60, at => (180, Energy.all[1 + at % 2])))
  (warm_up, run, is_covered) = each((10, 4190, true), (10, 4191, false), (9, 60, false))
  plan.workout = Workout { warm_up, rounds: [Round { run, walk: 0 }], cool_down: 0 }
  expect has_enough(plan, []) == is_covered
}

test "an interval is shared evenly, walks get the calm songs first, and the spares keep her order" {
  var plan = three_minute_run(
    [Energy.steady, :lively, :steady, :calm, :lively, :lively, :steady].map(it => (200, it))
  )
  plan.workout.rounds[0].run = 181
  fitted = fit(plan, [])
  expect fitted.songs.map(song => song.id) == [4, 2, 5, 1, 3, 6, 7]
  expect fade_points(fitted)[..4] == ["0:00–2:00", "0:00–1:30", "0:00–1:31", "0:00–3:20"]
}
