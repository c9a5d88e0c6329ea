// Suggestions that have to keep her mix within 75:00.
import ./fit
import ./helpers { fade_points, give_file, nearly_there, three_minute_run }
import ./nudge { Leeway }
import ./presets { Preset }
import ./search { Freedom }
import ./song { Part }
import ./suggest { improve }
import ./suggest_helpers {
  LongTracks, Minutes, UpTo50, gone, mix_seconds, plan_of_long_tracks, silent_in_mix,
  silent_seconds,
}

test "no suggestion takes her mix past 75:00, however long her songs and her workout are" (
  tracks: LongTracks,
  run: Minutes,
  walk_less: UpTo50,
  leeway: Leeway,
  freedom: Freedom,
) {
  plan = plan_of_long_tracks(tracks, run, walk_less, leeway)
  if mix_seconds(plan) > 4500 { return }
  expect mix_seconds(improve(plan, gone, freedom, 1, tries: 100)) <= 4500
}

test "the song that brings her home is trimmed to end at 75:00, around its kept part" {
  var plan = nearly_there(last_length: 3600)
  plan.change_song(3, song => song.keep(Part { from: 3300, to: 3400 }))
  plan.change_song(3, song => song.fade_in_at(3100))
  expect fade_points(improve(plan, [], :fades_only, 1, tries: 300))
    == ["0:00–5:00", "0:00–25:00", "11:40–56:40"]
}

test "a mix that was already too long to save has no song trimmed for that" {
  var plan = nearly_there(last_length: 3600)
  plan.change_song(3, song => song.fade_out_at(3000))
  expect fade_points(improve(plan, [], :fades_only, 1, tries: 300))
    == ["0:00–5:00", "0:00–25:00", "0:00–60:00"]
}

test "a song whose kept part is too long to bring her home stays a spare, and the rest are fitted" {
  var plan = three_minute_run([(330, :calm), (1500, :lively), (400, :steady), (3600, :calm)])
  plan.workout = Preset.nearly_there.workout()
  plan.change_song(4, song => song.keep(Part { from: 0, to: 3600 }))
  improved = improve(plan, [], :order_and_fades, u64(each(0..4)), tries: 1000)
  expect fade_points(improved) == ["0:00–5:00", "0:00–25:00", "0:00–6:40", "0:00–60:00"]
}

test "a workout that nearly fills the mix is still fitted, with room for the Home call" {
  var plan = nearly_there(last_length: 3600)
  plan.leeway = 30
  plan.workout.cool_down = each(2547, 2548, 2549, 2570, 2578)
  plan.change_song(3, song => song.fade_out_at(2600))
  plan.change_song(1, song => song.fade_out_at(290))
  expect mix_seconds(plan) <= 4500
  improved = improve(plan, [], :fades_only, 1, tries: 300)
  expect (fit.of(improved).cued, silent_seconds(improved)) == (2, 0)
  expect mix_seconds(improved) <= 4500
}

test "her files still come first when the last of them has to be trimmed for the mix" {
  var plan = nearly_there(last_length: 3600)
  for id in [2, 3] { give_file(edit plan, id, "filed") }
  improved = improve(plan, gone, :order_and_fades, 1, tries: each(0, 300))
  expect silent_in_mix(plan) == 330 and silent_in_mix(improved) == 0
  expect mix_seconds(improved) <= 4500
}

test "putting her files first gives way, if a kept part would then make the mix too long" {
  var plan = three_minute_run([(1800, :calm), (300, :calm), (3600, :calm)])
  plan.workout = Preset.nearly_there.workout()
  plan.change_song(3, song => song.keep(Part { from: 0, to: 3600 }))
  for id in [1, 3] { give_file(edit plan, id, "filed") }
  improved = improve(plan, gone, :order_and_fades, 1, tries: each(0, 300))
  expect mix_seconds(plan.in_plain_order(gone)) == 5400
  expect mix_seconds(plan) == 2102 and mix_seconds(improved) <= 4500
  expect silent_in_mix(improved) <= silent_in_mix(plan)
}
