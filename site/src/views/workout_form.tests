import test_tabs { css }
import ../rules/helpers { six_minute_run, three_minute_run }
import ./pages { enter, open_with, three_songs }

with test_tabs

test "she enters her own intervals" {
  tab = open_with(six_minute_run([]))
  enter(tab, "Warm-up walk", "4")
  enter(tab, "Cool-down walk", "1:00")
  tab.click("Add a round")
  enter(tab, "Run in round 2", "0.45")
  enter(tab, "Walk in round 2", "2:00")
  tab.type("Times to do round 2", "× 2")
  tab.click("Remove round 1")
  expect tab.texts(css(".leg")) == ["Walk 4:00", "Run 0:45", "Walk 2:00", "Run 0:45", "Walk 3:00"]
  expect tab.value("Run in round 1") == "0:45"
}

test "a time that won't do is explained, and changes nothing" {
  tab = open_with(three_songs())
  enter(tab, "Run in round 1", each("", "soon", "0:05", "1:75", "121"))
  expect tab.is_visible("Enter minutes and seconds, from 0:10 to 120:00.")
  expect tab.value("Run in round 1") == "6:00" and tab.is_disabled("Undo")
}

test "each pace moves the turn" {
  tab = open_with(three_songs())
  warning = "That has you walking faster than you run. Are the two swapped?"
  expect tab.is_visible("Turn 6:00")
  enter(tab, "Running pace", "12:00")
  expect tab.is_visible("Turn 7:00") and not tab.is_visible(warning)
  enter(tab, "Walking pace", "9:00")
  expect tab.is_visible("Turn 7:40") and tab.is_visible(warning)
}

test "without leeway, the intervals go back to what she entered" {
  tab = open_with(six_minute_run([(128, :calm), (400, :lively)]))
  expect tab.texts(css(".leg"))[0] == "Walk 2:08 +8s" and tab.value("Warm-up walk") == "2:00"
  tab.type("Leeway", "None: keep my intervals exact")
  expect tab.texts(css(".leg"))[0] == "Walk 2:00"
}

test "a ready-made workout replaces the intervals" {
  tab = open_with(six_minute_run([]))
  tab.type("Ready-made workout", "Nearly there: one 25-minute run")
  expect tab.texts(css(".leg")) == ["Walk 5:00", "Run 25:00", "Walk 5:00"]
}

test "a workout takes eight rounds, and another once one is removed" {
  tab = open_with(three_minute_run([]))
  tab.type("Ready-made workout", "First steps: 1-minute runs")
  for _ in 0..7 { tab.click("Add a round") }
  expect tab.texts(css(".caption.total")) == ["4.54 km in 45:30, out and back"]
  expect tab.is_disabled("Add a round")
  tab.click("Remove round 8")
  expect tab.is_enabled("Add a round")
}
