import ./nudge { Leeway }
import ./suggest_helpers {
  LongTrack, LongTracks, Minutes, UpTo50, gone, mix_seconds, plan_of_long_tracks,
}

test "trimming for the mix moves no switch and adds no silence, and is enough if nothing is kept" (
  tracks: LongTracks,
  run: Minutes,
  walk_less: UpTo50,
  leeway: Leeway,
) {
  plan = plan_of_long_tracks(
    tracks.map(track => LongTrack { ..track, kept: none }),
    run,
    walk_less,
    leeway,
  )
  whole = Outing(plan.in_plain_order(gone))
  if mix_seconds(plan) > 4500 or whole.duration() > 4498 { return }
  trimmed = Outing(trim(plan.in_plain_order(gone), plan))
  expect trimmed.fitted == whole.fitted and Mix(trimmed).seconds <= 4500
  expect trimmed.silence() == whole.silence()
  expect trimmed.mix_silence(gone) == whole.mix_silence(gone)
}
