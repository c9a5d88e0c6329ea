import ./clock
import ./helpers { four_songs, half_minute_run }
import ./plan { Plan }
import ./song { Part }
import ./workout { Round, Workout }

fn mix_of(plan: Plan) -> Mix { Mix(Outing(plan)) }

fn calls_of(mix: Mix) -> Text {
  mix.calls.map(called => "{called.call.label} {clock.show(called.second)}").join(", ")
}

fn without_songs(warm_up: Int, rounds: List<Round>) -> Mix {
  var plan = half_minute_run()
  plan.workout = Workout { warm_up, rounds, cool_down: 0 }
  mix_of(plan)
}

test "the song that's playing as she gets home plays out, and a spare is left out" {
  mix = mix_of(four_songs())
  expect mix.seconds == 80 and mix.songs().map(song => song.title) == ["A", "B", "C"]
  expect calls_of(mix) == "Walk 0:00, Run 0:20, Turn 0:35, Walk 0:50, Home 1:10"
  expect mix.at(75).music?.second == 25 and mix.at(80).music is none
}

test "a song that would start just as she's home doesn't play under the last call" {
  mix = mix_of(half_minute_run(lengths: [70, 30]))
  expect mix.seconds == 72 and mix.at(69).music is not none and mix.at(70).music is none
}

test "the calls follow the nudged intervals" {
  var plan = half_minute_run(lengths: [24, 27, 40])
  plan.leeway = 10
  expect calls_of(mix_of(plan)) == "Walk 0:00, Run 0:24, Turn 0:36, Walk 0:51, Home 1:11"
  expect mix_of(plan).seconds == 91
}

test "a turn on a switch gets both calls, with no music at all" {
  mix = without_songs(0, [Round { run: 20, walk: 32 }])
  expect calls_of(mix) == "Run 0:00, Walk 0:20, Turn 0:20, Home 0:52" and mix.seconds == 54
  expect mix.at(20).calls.size == 2 and mix.at(22).calls == [Sounding { call: :turn, into: 2 }]
}

test "the turn's call is finished, even if it outlasts the call home" {
  mix = without_songs(1, [])
  expect calls_of(mix) == "Walk 0:00, Turn 0:01, Home 0:01" and mix.seconds == 4
}

test "a mix may last 75:00 and no longer, and needs a workout" {
  expect without_songs(0, [Round { run: 4498, walk: 0 }]).refusal() is none
  expect without_songs(0, [Round { run: 4499, walk: 0 }]).refusal() == :too_long_to_save
  expect mix_of(half_minute_run(lengths: [69, 3600])).refusal() is none
  expect without_songs(0, []).refusal() == :no_workout
}

test "a fade lasts two seconds, or less beside a kept part, and an untrimmed end has none" {
  (keep, fade_in, fade_out) = each(
    (Part { from: 12, to: 38 }, [0, 1, 2], [2, 1, 0]),
    (Part { from: 11, to: 39 }, [0, 2, 2], [2, 2, 0]),
    (Part { from: 10, to: 40 }, [2, 2, 2], [2, 2, 2]),
    (Part { from: 10, to: 11 }, [2, 2, 2], [2, 1, 0]),
  )
  var plan = four_songs()
  plan.change_song(2, song => song.keep(keep))
  (whole, trimmed) = (plan.songs[0], plan.songs[1])
  expect [10, 11, 12].map(second => Int(trimmed.volume_at(second))) == fade_in
  expect [38, 39, 40].map(second => Int(trimmed.volume_at(second))) == fade_out
  expect whole.volume_at(0) == 2 and whole.volume_at(20) == 2
}
