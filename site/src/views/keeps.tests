import test_tabs { BrowserTab, css }
import ../rules/helpers { three_minute_run }
import ./pages { ask_for, enter, open_second_song, open_with, second_song_trimmed }

with test_tabs

fn type_part(tab: BrowserTab, from: Str, to: Str) {
  tab.type("Keep from", from)
  tab.type("Keep until", to)
  tab.click("Keep")
}

test "a kept part comes back if it was trimmed, and outlasts a suggestion" {
  tab = open_second_song()
  enter(tab, "Fade out at", "3:00")
  type_part(tab, "6:00", "6:40")
  expect tab.value("Fade out at") == "6:40"
  ask_for(tab, "Suggest a fit")
  expect tab.value("Fade in at") == "0:40" and tab.value("Fade out at") == "6:40"
  tab.click("Stop keeping 1:00–2:30")
  expect tab.texts(css(".kept-part")) == ["6:00–6:40"]
}

test "a part has to be in order, and inside the song" {
  tab = open_second_song()
  type_part(tab, "3:00", each("", "3:00", "2:00", "6:41"))
  expect tab.is_visible("Enter two times in order, up to 6:40.") and tab.is_disabled("Undo")
}

test "dragging across the song keeps that part, unless she presses Escape" {
  tab = open_second_song()
  escapes = each(false, true)
  bars = css(".whole-song")
  width = tab.bounding_box(bars).width
  tab.point_at(bars, width * 0.75, 10.0)
  tab.pointer_down()
  tab.point_at(bars, width * 0.5, 10.0)
  if escapes { tab.press("escape") }
  tab.pointer_up()
  expect tab.is_visible("Stop keeping 3:20–5:00") != escapes and tab.is_disabled("Undo") == escapes
}

test "a press on the bars keeps a part only if it ends 5 pixels or more from where it began" {
  set_time_limit(2m)
  (moves, kept) = each(([2.0, 4.0], 0), ([2.0, 5.0], 1), ([9.0, 4.0], 0))
  direction = each(1.0, -1.0)
  tab = open_with(three_minute_run([(3600, :calm)]))
  tab.resize(1280, 1200)
  tab.click(css(".song .title"))
  bars = css(".whole-song")
  middle = (tab.bounding_box(bars).width / 2.0).round()
  tab.point_at(bars, middle, 10.0)
  tab.pointer_down()
  for across in moves { tab.point_at(bars, middle + direction * across, 10.0) }
  tab.pointer_up()
  expect tab.count(css(".kept-part")) == kept and tab.is_disabled("Undo") == (kept == 0)
}

test "what's trimmed away is dimmed" {
  tab = open_with(second_song_trimmed())
  tab.press_in("Open Song 2", "enter")
  whole = tab.bounding_box(css(".whole-song")).width
  expect tab.bounding_boxes(css(".trimmed")).map(box => (400.0 * box.width / whole).round())
    == [40.0, 100.0]
}

test "a double click stops keeping one part, and not the next as well" {
  tab = open_second_song()
  type_part(tab, "3:20", "3:40")
  tab.double_click("Stop keeping 1:00–2:30")
  expect tab.texts(css(".kept-part")) == ["3:20–3:40"]
}
