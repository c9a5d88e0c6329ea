import test_tabs { BrowserTab, css }
import ../rules/helpers { six_minute_run, three_minute_run }
import ../rules/song { Energy, Part }
import ./pages { clip_times, clip_titles, enter, open_with, three_songs }

with test_tabs

test "a new song goes last, and is a spare until there's room for it" {
  tab = open_with(three_songs())
  tab.type("New song's title", " Tin Roof ")
  tab.type("New song's length", "2:45")
  tab.type("New song's energy", "Steady")
  tab.click("Add song")
  expect tab.texts(css(".song .starts")) == ["at 0:00", "at 3:20", "at 10:00", "spare"]
  expect tab.texts(css(".song .energy")) == ["Calm", "Lively", "Calm", "Steady"]
  expect tab.value("New song's title") == "" and tab.is_focused("New song's title")
  tab.click("Remove Song 2")
  expect clip_titles(tab) == ["Song 1", "Song 3", "Tin Roof"] and clip_times(tab)[2] == "2:45"
}

test "a half-filled form says what's missing, and keeps the rest" {
  tab = open_with(three_songs())
  tab.click("Add song")
  expect tab.is_visible("Give the song a title.")
  tab.type("New song's title", "Tin Roof")
  tab.type("New song's length", each("", "0:09", "345"))
  tab.click("Add song")
  expect tab.is_visible("Enter its length as minutes and seconds, from 0:10 to 60:00.")
  expect tab.value("New song's title") == "Tin Roof" and tab.count(css(".song")) == 3
}

test "a full playlist takes no more" {
  tab = open_with(six_minute_run(List.filled(60, (100, Energy.calm))))
  tab.click("Add song")
  expect tab.is_visible("A playlist holds 60 songs. Remove one first.")
}

test "removing every song can be undone" {
  tab = open_with(three_songs())
  tab.click("Remove all")
  expect tab.is_visible("No songs yet. Add lively ones to run to, and calm ones to walk to.")
  tab.click("Undo")
  expect clip_titles(tab) == ["Song 1", "Song 2", "Song 3"]
}

test "the keys reorder the list" {
  tab = open_with(three_songs())
  tab.press_in(css(".songs > li:first-child > button"), "space")
  tab.press("down")
  tab.press("space")
  expect clip_titles(tab) == ["Song 2", "Song 1", "Song 3"]
}

// She's home at 7:00. The third song's kept part ends at 7:01, and the fourth song is a spare.
fn open_with_late_parts() -> BrowserTab {
  var plan = three_minute_run([(120, :calm), (180, :lively), (240, :calm), (200, :calm)])
  plan.change_song(3, song => song.fade_in_at(30))
  plan.change_song(3, song => song.keep(Part { from: 100, to: 151 }))
  plan.change_song(4, song => song.keep(Part { from: 10, to: 20 }))
  open_with(plan)
}

fn noted_songs(tab: BrowserTab) -> List<Text> { tab.texts(css(".song:has(.missed) .title")) }

test "a song says so if she'll be home before a kept part ends, and that follows each edit" {
  tab = open_with_late_parts()
  expect tab.texts(css(".missed")) == List.filled(2, "You'll be home before a kept part ends")
  expect noted_songs(tab) == ["Song 3", "Song 4"]
  tab.click(css(".song .title", text: "Song 3"))
  enter(tab, "Fade in at", "0:31")
  expect noted_songs(tab) == ["Song 4"]
  tab.click("Undo")
  expect noted_songs(tab) == ["Song 3", "Song 4"]
  enter(tab, "Cool-down walk", "3:50")
  expect noted_songs(tab) == []
}

test "the note about a kept part fits on a phone" {
  tab = open_with_late_parts()
  tab.resize(320, 740)
  expect not tab.overflows_horizontally(css("html"))
  expect not tab.overflows_horizontally(css(".spare .missed"))
}
