import test_tabs { BrowserTab, css, open_tab, wait }
import ../rules/helpers { three_minute_run }
import ../rules/presets { Preset }
import ./pages {
  clip_times, clip_titles, enter, nearly_spare, open_with, second_song_trimmed, three_songs,
}

with test_tabs

// Holds a song's fade-out over this second of the timeline, without letting go.
fn pull_fade(tab: BrowserTab, title: Str, second: F64) {
  pixels_per_second = tab.bounding_box(css(".leg:first-child")).width / 120.0
  tab.point_at("Fade-out of {title}", 13.0, 40.0)
  tab.pointer_down()
  tab.point_at(css(".clips"), (second + 30.0) * pixels_per_second, 40.0)
  tab.point_at(css(".clips"), second * pixels_per_second, 40.0)
}

test "a dragged fade snaps to a switch, and is one step to undo" {
  tab = open_with(three_songs())
  pull_fade(tab, "Song 1", 117.0)
  tab.pointer_up()
  expect clip_times(tab)[0] == "2:00" and tab.texts(css(".score b"))[0] == "1 of 2"
  tab.click("Undo")
  expect clip_times(tab)[0] == "3:20" and tab.is_disabled("Undo")
}

test "a dragged fade stops at a kept part, and Escape puts it back" {
  tab = open_with(three_songs())
  pull_fade(tab, "Song 2", 220.0)
  expect clip_times(tab)[1] == "2:30"
  tab.press("escape")
  tab.pointer_up()
  expect clip_times(tab)[1] == "6:40" and tab.is_disabled("Undo")
}

test "a fade that's being dragged spares a part that another tab keeps meanwhile" {
  tab = open_with(three_songs())
  other = open_tab("/")
  other.click(css(".song .title", text: "Song 1"))
  other.type("Keep from", "2:30")
  other.type("Keep until", "3:00")
  pull_fade(tab, "Song 1", 117.0)
  expect clip_times(tab)[0] == "2:00"
  other.press_in("Keep until", "enter")
  drags_on = each(false, true)
  if drags_on { tab.point_at(css(".clips"), 60.0, 40.0) }
  tab.pointer_up()
  expect other.texts(css(".kept-part")) == ["2:30–3:00"]
  expect other.value("Fade out at") == if drags_on { "3:00" } else { "3:20" }
}

test "a touch that's interrupted trims nothing" {
  tab = open_with(three_songs())
  tab.finger_down("Fade-out of Song 1", 8.0, 40.0)
  tab.finger_move(css(".clips"), 80.0, 40.0)
  expect clip_times(tab)[0] != "3:20"
  tab.cancel_touch()
  expect clip_times(tab)[0] == "3:20"
}

test "the arrow keys move a fade by a second" {
  tab = open_with(three_songs())
  for key in ["left", "left", "right"] { tab.press_in("Fade-out of Song 1", key) }
  expect clip_times(tab)[0] == "3:19"
}

test "dragging a song moves it, and clicking it opens it" {
  tab = open_with(three_songs())
  tab.point_at(css(".clip b", text: "Song 2"), 20.0, 5.0)
  tab.pointer_down()
  tab.point_at(css(".clips"), 100.0, 20.0)
  tab.point_at(css(".clips"), 10.0, 20.0)
  wait(300ms)
  tab.pointer_up()
  wait(500ms)
  expect clip_titles(tab) == ["Song 2", "Song 1", "Song 3"] and not tab.is_visible("Done")
  tab.click(css(".clip b", text: "Song 1"))
  expect tab.value("Title") == "Song 1"
}

test "a song that fades in late snaps to the switch too" {
  tab = open_with(second_song_trimmed())
  pull_fade(tab, "Song 2", 482.0)
  tab.pointer_up()
  expect tab.attribute("Fade-out of Song 2", "aria-valuetext") == "5:20"
}

test "a drag that turns its own song into a spare is still saved" {
  tab = open_with(nearly_spare())
  pull_fade(tab, "Song 2", 495.0)
  tab.pointer_up()
  expect clip_titles(tab) == ["Song 1"] and tab.is_visible("Turn 4:20")
  tab.reload()
  expect clip_titles(tab) == ["Song 1"] and tab.is_visible("Turn 4:20")
}

// The first run is from 5:00 to 6:00, and the first song, which is open, fades out at 4:54.
fn open_first_steps() -> BrowserTab {
  var plan = three_minute_run([(400, :calm), (400, :lively), (1400, :calm)])
  plan.workout = Preset.first_steps.workout()
  plan.change_song(1, song => song.fade_out_at(294))
  tab = open_with(plan)
  tab.resize(1280, 1200)
  tab.click(css(".song .title", text: "Song 1"))
  tab
}

test "a fade snaps to a switch that the song before it has nudged" {
  tab = open_first_steps()
  enter(tab, "Fade out at", "5:08")
  expect tab.texts(css(".leg"))[..2] == ["Walk 5:08 +8s", "Run 1:00"]
  switch_x = tab.bounding_box(css(".leg:first-child")).width / 308.0 * 368.0
  tab.point_at("Fade-out of Song 2", 13.0, 40.0)
  tab.pointer_down()
  tab.point_at(css(".clips"), switch_x - 1.0, 40.0)
  tab.pointer_up()
  expect clip_times(tab)[1] == "1:00"
}

test "a click on a fade's handle that slips a pixel leaves the fade alone" {
  tab = open_first_steps()
  (x, y) = each((7.0, 40.0), (8.0, 41.0))
  tab.point_at("Fade-out of Song 1", 8.0, 40.0)
  tab.pointer_down()
  tab.point_at("Fade-out of Song 1", x, y)
  tab.pointer_up()
  expect clip_times(tab)[0] == "4:54" and tab.is_disabled("Undo")
}

type Handle = on_timeline | in_editor

// Presses a handle of the fade at 4:54, this far off its middle, and returns where on the page.
fn press(tab: BrowserTab, handle: Handle, off_middle: F64 = 0.0) -> (F64, F64) {
  box = tab.bounding_box(if handle == :in_editor { css(".fades") } else { "Fade-out of Song 1" })
  middle = if handle == :in_editor {
    24.0 + (box.width - 32.0) * 294.0 / 400.0
  } else {
    box.width / 2.0
  }

  whole = tab.bounding_box(css("main"))
  (x, y) = (box.x - whole.x + middle + off_middle, box.y - whole.y + box.height / 2.0)
  tab.point_at(css("main"), x.round(), y)
  tab.pointer_down()
  (x.round(), y)
}

test "on any fade's handle, nothing changes until the pointer has gone 4 pixels sideways" {
  set_time_limit(2m)
  tab = open_first_steps()
  (x, y) = press(tab, each(Handle.on_timeline, Handle.in_editor), off_middle: each(-4.0, 4.0))
  for (across, down) in [(0.0, 30.0), (1.0, 0.0), (-3.0, -2.0), (3.0, 60.0)] {
    tab.point_at(css("main"), x + across, y + down)
    expect clip_times(tab)[0] == "4:54"
  }

  tab.pointer_up()
  expect tab.value("Fade-out second") == "294" and tab.is_disabled("Undo")
  tab.press("left")
  expect clip_times(tab)[0] == "4:53"
}

test "from 4 pixels on it's a drag, even if the pointer comes back" {
  set_time_limit(2m)
  tab = open_first_steps()
  (handle, across, far, back) = each(
    (Handle.on_timeline, 4.0, "5:00", "5:00"),
    (Handle.on_timeline, -4.0, "4:48", "5:00"),
    (Handle.in_editor, 4.0, "4:55", "4:54"),
    (Handle.in_editor, -4.0, "4:53", "4:54"),
  )
  (x, y) = press(tab, handle)
  tab.point_at(css("main"), x + across, y)
  expect clip_times(tab)[0] == far
  tab.point_at(css("main"), x, y)
  tab.pointer_up()
  expect clip_times(tab)[0] == back
}
