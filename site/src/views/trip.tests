import test_tabs { css, wait }
import ./pages { enter, nudging_songs, open_with, three_songs }

with test_tabs

test "the captions give the distance and the turn" {
  tab = open_with(three_songs())
  expect tab.texts(css(".caption"))
    == ["1.67 km in 14:00, out and back", "Turn at 6:00 0.83 km from home"]
}

test "the dot goes by distance, and is furthest out at the turn" {
  tab = open_with(three_songs())
  scene = tab.bounding_box(css(".scene"))

  // The way out is 833 m. The warm-up covers 167 m, and the cool-down the last 500 m.
  for (second, away) in [(120, 0.2), (360, 1.0), (480, 0.6), (840, 0.0)] {
    tab.type("Time into the trip", "{second}")
    dot = tab.bounding_box(css(".dot"))
    expect (dot.x + dot.width / 2.0 - scene.x - scene.width * (0.09 + 0.82 * away)).abs() < 1.0
  }

  expect (tab.bounding_box(css(".playhead")).x - tab.bounding_box(css(".after-home")).x).abs() < 1.5
}

test "after a nudge, the dot is at the flag at the turn, and at the house at the end" {
  tab = open_with(nudging_songs())

  // The trail meets the middle of the flag, and the house four fifths of the way across.
  for (second, gait, landmark, across) in [
    (361, "run", ".flag", 0.5), (838, "walk", ".house", 0.8),
  ] {
    tab.type("Time into the trip", "{second}")
    (dot, place) = (tab.bounding_box(css(".dot.tone-{gait}")), tab.bounding_box(css(landmark)))
    expect (dot.x + dot.width / 2.0 - place.x - place.width * across).abs() < 1.0
  }
}

test "the readout turns homeward at the very second of the turn" {
  tab = open_with(nudging_songs())
  tab.type("Time into the trip", "360")
  expect tab.is_visible("Run, outward")
  tab.type("Time into the trip", "361")
  expect tab.is_visible("Run, homeward")
}

test "the run is drawn from a fifth of the way out, round the turn, to three fifths" {
  drawn = open_with(three_songs()).attribute(css(".trail .tone-run"), "d") else ""
  expect drawn.starts_with("M 25.40,") and drawn.cut_last(' ').1?.starts_with("58.20,") == true
}

test "the readout follows the slider, and survives a shorter workout" {
  tab = open_with(three_songs())
  tab.type("Time into the trip", "199")
  expect tab.texts(css(".now > *")) == ["3:19", "Run, outward", "Song 1"]
  tab.type("Time into the trip", "600")
  expect tab.texts(css(".now > *")) == ["10:00", "Walk, homeward", "Song 3"]
  enter(tab, "Cool-down walk", "0")
  expect tab.texts(css(".now > *")) == ["9:00", "Home", "Song 2"]
}

test "the preview pauses, stops at home, and starts over" {
  tab = open_with(three_songs())
  tab.set_frame_rate(5)
  tab.click("Preview")
  wait(4s)
  tab.click("Pause")
  wait(30s)
  expect tab.is_visible("Run, outward")
  tab.click("Preview")
  wait(20s)
  expect tab.is_visible("Home")
  tab.click("Preview")
  wait(1s)
  expect tab.is_visible("Walk, outward")
}
