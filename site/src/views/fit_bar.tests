// The scores, the advice and the layout. The other fit_bar_*.tests cover what the buttons do.
import test_tabs { css, role }
import ../rules/helpers { minute_runs, six_minute_run, three_minute_run }
import ./pages { ask_for, open_with, three_songs }

with test_tabs

test "the rings fill as far as their figures say" {
  tab = open_with(six_minute_run([(120, :calm), (270, :lively)]))
  expect tab.attribute(css(".score:first-child .filled"), "stroke-dasharray") == "50 100"
  expect tab.attribute(css(".score:last-child .filled"), "stroke-dasharray") == "75 100"
}

test "the end of the last song is no song change, to the score, the timeline or the card" {
  (length, lively) = each((175, "97%"), (180, "100%"))
  tab = open_with(three_minute_run([(120, :calm), (length, :lively)]))
  expect tab.texts(css(".score b")) == ["1 of 2", lively]
  expect tab.texts(css(".leg")) == ["Walk 2:00", "Run 3:00", "Walk 2:00"]
  expect tab.is_visible(role(:img, "Song change at 2:00"))
  expect tab.is_visible(role(:img, "No song change at 5:00"))
  expect tab.texts(css(".pocket li"))[2..]
    == ["3:30 Turn 0.37 km out", "5:00 Walk by your watch", "7:00 Home 0.73 km in all"]
}

test "the same song's end is a song change once another follows it" {
  tab = open_with(three_minute_run([(120, :calm), (175, :lively), (240, :calm)]))
  expect tab.texts(css(".score b")) == ["2 of 2", "100%"]
  expect tab.texts(css(".leg")) == ["Walk 2:00", "Run 2:55 −5s", "Walk 2:00"]
  expect tab.is_visible(role(:img, "Song change at 4:55"))
  expect tab.texts(css(".pocket li"))[2..]
    == ["3:28 Turn 0.36 km out", "4:55 Walk Song 3 0:00–4:00", "6:55 Home 0.72 km in all"]
}

test "she's told when the music runs out" {
  tab = open_with(six_minute_run([(200, :calm)]))
  expect tab.is_visible("The music stops 10:40 before you're home. Add a song, or trim less.")
}

test "she's told when she needs more songs, or livelier ones" {
  few = open_with(six_minute_run([(500, :lively), (500, :calm)]))
  expect few.is_visible("You have 3 intervals and 2 songs. Add more to cue every switch.")
  sleepy = open_with(six_minute_run([(300, :lively), (500, :calm), (500, :steady)]))
  expect sleepy.is_visible("The running needs at least 1:00 more of lively music.")
  expect open_with(three_songs()).count(css(".advice")) == 0
}

test "all three buttons can be read and pressed on a phone" {
  tab = open_with(minute_runs())
  tab.resize(360, 740)
  for button in ["Skip the intros", "Fit fades only", "Suggest a fit"] {
    box = tab.bounding_box(button)
    expect 0.0 <= box.x and box.x + box.width <= 360.0
    expect not tab.overflows_horizontally(button)
    ask_for(tab, button)
    expect not tab.overflows_horizontally(css("html"))
  }

  expect tab.is_visible("Skipped the intros of 2 songs.")
}
