import json
import test_tabs { BrowserTab, css, role }
import ../rules/helpers { six_minute_run }
import ../rules/presets { Preset }
import ../rules/workout { Workout }
import ./pages { clip_times, clip_titles, open_with, second_song_trimmed, three_songs }

with test_tabs

test "the tracks show the nudged intervals, and the songs that start before home" {
  tab = open_with(six_minute_run([(128, :calm), (350, :lively), (400, :calm), (100, :calm)]))
  expect tab.texts(css(".leg")) == ["Walk 2:08 +8s", "Run 5:50 −10s", "Walk 6:00"]
  expect clip_titles(tab) == ["Song 1", "Song 2", "Song 3"]
  expect clip_times(tab) == ["2:08", "5:50", "6:40"]
  expect tab.texts(css(".turn-line")) == ["Turn 6:01"]
}

test "each switch says whether a song changes there" {
  tab = open_with(six_minute_run([(120, :calm), (400, :lively)]))
  expect tab.is_visible(role(:img, "Song change at 2:00"))
  expect tab.is_visible(role(:img, "No song change at 8:00"))
}

test "both tracks, the kept part and the turn are drawn to one scale" {
  tab = open_with(three_songs())
  warm_up = tab.bounding_box(css(".leg:first-child"))
  for (selector, second) in [
    (".leg.tone-run", 120.0),
    (".clip.tone-lively", 200.0),
    (".clip .kept", 260.0),
    (".turn-line", 360.0),
    ("li:last-child .clip", 600.0),
    (".after-home", 840.0),
  ] {
    expected = warm_up.x + warm_up.width * second / 120.0
    expect (tab.bounding_box(css(selector)).x - expected).abs() < 1.5
  }
}

test "zooming widens the tracks" {
  tab = open_with(three_songs())
  before = tab.bounding_box(css(".clip.tone-lively")).width
  tab.click("Zoom 2×")
  expect (tab.bounding_box(css(".clip.tone-lively")).width - 2.0 * before).abs() < 1.0
}

test "a trimmed song, the cues and the ruler are drawn to that scale too" {
  tab = open_with(second_song_trimmed())
  warm_up = tab.bounding_box(css(".leg:first-child"))
  cue = tab.bounding_box(role(:img, "No song change at 8:00"))
  for (x, second) in [
    (tab.bounding_box(css(".clip .kept")).x, 220.0),
    (tab.bounding_box(css("li:last-child .clip")).x, 460.0),
    (cue.x + cue.width / 2.0, 480.0),
    (tab.bounding_box(css(".ruler span", text: "10:00")).x, 600.0),
  ] {
    expect (x - warm_up.x - warm_up.width * second / 120.0).abs() < 1.5
  }
}

fn ruler_times(tab: BrowserTab) -> List<Text> { tab.texts(css(".ruler span")) }

// How many pixels there are between the end of the last time that shows and the end of the
// timeline.
fn room_after_last_time(tab: BrowserTab) -> F64 {
  last = ruler_times(tab).last() else panic("the ruler has no times")
  (time, tracks) =
    (tab.bounding_box(css(".ruler span", text: last)), tab.bounding_box(css("#tracks")))
  tracks.x + tracks.width - time.x - time.width
}

test "the ruler leaves out 30:00 where it would be cut off, and shows it where there's room" {
  var plan = three_songs()
  plan.workout = Preset.finding_a_rhythm.workout()
  tab = open_with(plan)
  tab.resize(1280, 800)
  expect room_after_last_time(tab) >= 0.0
  expect ruler_times(tab) == ["0:00", "5:00", "10:00", "15:00", "20:00", "25:00"]
  tab.click("Zoom 4×")
  expect ruler_times(tab).last() == "30:00"
}

test "no time on the ruler is cut off, and only one that's near the end is left out" {
  set_time_limit(3m)
  width = each(360, 1280)
  tab = open_with(three_songs())
  tab.resize(width, 800)
  first_steps = Preset.first_steps.workout()

  // With these, the ruler ends a little after 30:00 or 120:00.
  others = [210, 225, 240, 5620, 5820, 5900].map(cool_down => Workout { ..first_steps, cool_down })
  for workout in Preset.all.map(preset => preset.workout()) + others {
    var plan = three_songs()
    plan.workout = workout
    tab.store(:local, "plan", json.encode(plan))
    across = Scale(workout.intervals(), plan.leeway)
    for zoom in [1, 2, 4] {
      tab.click("Zoom {zoom}×")
      expect room_after_last_time(tab) >= 0.0
      (marks, shown) = (across.marks(14 * zoom), ruler_times(tab))
      expect shown == marks[..shown.size].map(clock.show)
      if marks.get(shown.size) is some(left_out) {
        pixels = tab.bounding_box(css("#tracks")).width
        expect pixels * across.percent(across.seconds - left_out) / 100.0 < 55.0
      }
    }
  }
}
