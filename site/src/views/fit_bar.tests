import test_tabs { css }
import ../rules/helpers { small_plan }
import ./pages { ask_for, clip_times, clip_titles, open_with, three_songs }

with test_tabs

test "a suggestion fits the songs, and a second one finds nothing to do" {
  tab = open_with(three_songs())

  // The lively song covers 280 of the run's 360 seconds.
  expect tab.texts(css(".score b")) == ["0 of 2", "77%"]
  ask_for(tab, "Suggest a fit")
  expect tab.texts(css(".score b")) == ["2 of 2", "100%"]
  ask_for(tab, "Suggest a fit")
  expect tab.is_visible("No better fit was found, so nothing has changed.")
  expect clip_times(tab) == ["2:00", "6:00", "6:40"]
}

test "fitting only the fades keeps her order" {
  tab = open_with(small_plan([(400, :lively), (200, :calm), (400, :calm)]))
  ask_for(tab, "Fit fades only")
  expect clip_titles(tab) == ["Song 1", "Song 2", "Song 3"]
  ask_for(tab, "Suggest a fit")
  expect clip_titles(tab) == ["Song 2", "Song 1", "Song 3"]
}

test "she's told when the music runs out" {
  tab = open_with(small_plan([(200, :calm)]))
  expect tab.is_visible("The music stops 10:40 before you're home. Add a song, or trim less.")
}

test "with no songs, there's nothing to suggest" {
  expect open_with(small_plan([])).is_disabled("Suggest a fit")
}

test "she's told when she needs more songs, or livelier ones" {
  few = open_with(small_plan([(500, :lively), (500, :calm)]))
  expect few.is_visible("You have 3 intervals and 2 songs. Add more to cue every switch.")
  sleepy = open_with(small_plan([(300, :lively), (500, :calm), (500, :steady)]))
  expect sleepy.is_visible("The running needs at least 1:00 more of lively music.")
  expect open_with(three_songs()).count(css(".advice")) == 0
}

test "the rings fill as far as their figures say" {
  tab = open_with(small_plan([(120, :calm), (270, :lively)]))
  expect tab.attribute(css(".score:first-child .filled"), "stroke-dasharray") == "50 100"
  expect tab.attribute(css(".score:last-child .filled"), "stroke-dasharray") == "75 100"
}
