import test_tabs { css }
import ./pages { enter, nudging_songs, open_second_song, open_with, three_songs }

with test_tabs

test "the card names the song at the turn, and follows the music" {
  tab = open_with(three_songs())
  expect tab.texts(css(".pocket header > *"))
    == ["Turn around during", "Song 2", "2:40 after it comes on, at 6:00 on your watch."]
  expect tab.texts(css(".pocket li")) == [
    "0:00 Walk Song 1 0:00–3:20",
    "2:00 Run by your watch",
    "3:20 Song 2 0:00–6:40",
    "6:00 Turn 0.83 km out",
    "8:00 Walk by your watch",
    "10:00 Song 3 0:00–6:40",
    "14:00 Home 1.67 km in all",
  ]
  tab.click("Remove Song 2")
  expect tab.texts(css(".pocket h3")) == ["Song 3"]
}

test "the card has the nudged times and distances, and counts from the song's fade-in" {
  tab = open_with(nudging_songs())
  expect tab.texts(css(".pocket header > *"))
    == ["Turn around during", "Song 2", "3:53 after it comes on, at 6:01 on your watch."]
  expect tab.texts(css(".pocket li")) == [
    "0:00 Walk Song 1 0:00–2:08",
    "2:08 Run Song 2 0:50–6:40",
    "6:01 Turn 0.82 km out",
    "7:58 Walk Song 3 0:00–6:40",
    "13:58 Home 1.65 km in all",
  ]
}

test "the copied card has the fade points" {
  tab = open_second_song()
  enter(tab, "Fade in at", "1:00")
  enter(tab, "Fade out at", "5:40")
  tab.click("Copy")
  expect tab.copied() == """
    Turn around during Song 2
    2:40 after it comes on, at 6:00 on your watch.

    0:00 WALK Song 1 (0:00–3:20)
    2:00 RUN
    3:20 Song 2 (1:00–5:40)
    6:00 TURN
    8:00 WALK Song 3 (0:00–6:40)
    14:00 HOME
    """
}

test "only the card is printed" {
  tab = open_with(three_songs())
  expect tab.is_visible("Suggest a fit") and tab.is_visible("Print")
  tab.set_printing(true)
  expect tab.is_visible("Turn around during")
  expect not tab.is_visible("Suggest a fit") and not tab.is_visible("Print")
}

test "an empty workout has no card" {
  tab = open_with(three_songs())
  tab.click("Remove round 1")
  enter(tab, "Warm-up walk", "0")
  enter(tab, "Cool-down walk", "0")
  expect tab.is_visible("Add a round to your workout to get a card.")
  expect tab.is_disabled("Copy") and tab.is_disabled("Preview")
}
