import test_tabs { css }
import ../rules/helpers { six_minute_run }
import ../rules/song { Energy, Part }
import ./pages { clip_times, enter, open_with, three_songs }

with test_tabs

test "a pasted list is added whole, once its mistakes are mended" {
  tab = open_with(three_songs())
  tab.click("Paste a list")
  tab.type("One song on each line", "Tin Roof 3:24 lively\nLow Tide")
  tab.click("Add these songs")
  expect tab.is_visible("Line 2 needs a title, and then a length from 0:10 to 60:00.")
  tab.type("One song on each line", "Tin Roof 3:24 lively\nLow Tide 2:00")
  tab.click("Add these songs")
  expect tab.texts(css(".song .title")) == ["Song 1", "Song 2", "Song 3", "Tin Roof", "Low Tide"]
  expect tab.texts(css(".song .energy"))[3..] == ["Lively", "Steady"]
  tab.click("Undo")
  expect tab.count(css(".song")) == 3
}

test "a list that would overfill the playlist is refused" {
  tab = open_with(six_minute_run(List.filled(59, (100, Energy.calm))))
  tab.click("Paste a list")
  tab.type("One song on each line", "A 1:00\nB 1:00")
  tab.click("Add these songs")
  expect tab.is_visible("There's only room for 1 more.")
}

test "a list that's copied from the web is read with its dashes and no-break spaces" {
  tab = open_with(six_minute_run([]))
  tab.click("Paste a list")
  tab.type(
    "One song on each line",
    "Tin Roof – 3:24\nTitanium – 4:05 – lively\nLow Tide—2:00—calm\nNight – Day\u{a0}3:10",
  )
  tab.click("Add these songs")
  expect tab.texts(css(".song .title")) == ["Tin Roof", "Titanium", "Low Tide", "Night – Day"]
  expect clip_times(tab) == ["3:24", "4:05", "2:00", "3:10"]
  expect tab.texts(css(".song .energy")) == ["Steady", "Lively", "Calm", "Steady"]
}

test "adding a song again, by pasting or by the form, leaves the first with its kept part" {
  var plan = six_minute_run([])
  plan.add_song("Tin Roof", 204, :lively)
  plan.change_song(1, song => song.keep(Part { from: 60, to: 90 }))
  tab = open_with(plan)
  is_pasted = each(true, false)
  if is_pasted {
    tab.click("Paste a list")
    tab.type("One song on each line", "Tin Roof 3:24 lively")
    tab.click("Add these songs")
  } else {
    tab.type("New song's title", "Tin Roof")
    enter(tab, "New song's length", "3:24")
  }

  expect tab.texts(css(".song .title")) == ["Tin Roof", "Tin Roof"]
  tab.click(css(".songs > li:first-child .title"))
  expect tab.texts(css(".kept-part")) == ["1:00–1:30"]
}
