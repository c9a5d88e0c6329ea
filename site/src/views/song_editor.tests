import test_tabs { css }
import ./pages { clip_times, clip_titles, enter, open_second_song }

with test_tabs

test "a song's details can be corrected" {
  tab = open_second_song()
  enter(tab, "Title", "Tin Roof")
  enter(tab, "Title", " ")
  enter(tab, "Length", "5:00")
  tab.type("Energy", "Steady")
  expect clip_titles(tab)[1] == "Tin Roof" and clip_times(tab)[1] == "5:00"
  expect tab.texts(css(".score b"))[1] == "0%"
}

test "typed fades stop at a kept part, and say so" {
  tab = open_second_song()
  enter(tab, "Fade in at", "0:30")
  enter(tab, "Fade out at", "2:00")
  expect tab.is_visible("The fade stops at 2:30, to spare a kept part.")
  expect tab.value("Fade out at") == "2:30" and clip_times(tab)[1] == "2:00"
  expect tab.value("Fade-in second") == "30"
}

test "the slider stops at a kept part, and is saved" {
  tab = open_second_song()
  tab.type("Fade-in second", "100")
  expect tab.value("Fade-in second") == "60" and tab.value("Fade in at") == "1:00"
  tab.reload()
  expect clip_times(tab)[1] == "5:40"
}

test "a length that would cut a kept part is refused" {
  tab = open_second_song()
  enter(tab, "Length", "2:29")
  expect tab.is_visible("That would cut a kept part. Stop keeping it first.")
  expect tab.value("Length") == "6:40"
}

test "removing the open song closes it for good" {
  tab = open_second_song()
  expect tab.is_visible("Done")
  tab.click("Remove Song 2")
  tab.click("Undo")
  expect not tab.is_visible("Done")
}

test "a thumb that's let go beyond a kept part is saved at its edge" {
  tab = open_second_song()
  slider = css(".fades")
  box = tab.bounding_box(slider)
  tab.point_at(slider, 8.0, box.height / 2.0)
  tab.pointer_down()
  for share in [0.1, 0.3, 0.5] { tab.point_at(slider, box.width * share, box.height / 2.0) }
  tab.pointer_up()
  expect tab.value("Fade in at") == "1:00"
  tab.reload()
  expect clip_times(tab)[1] == "5:40"
}

test "End takes a thumb to the kept part, and that's saved" {
  tab = open_second_song()
  tab.press_in("Fade-in second", "end")
  tab.reload()
  expect clip_times(tab)[1] == "5:40"
}

test "after an interrupted slide, what's shown is what's saved" {
  tab = open_second_song()
  slider = css(".fades")
  middle = tab.bounding_box(slider).height / 2.0
  tab.finger_down(slider, 8.0, middle)
  for x in [50.0, 90.0] { tab.finger_move(slider, x, middle) }
  expect clip_times(tab)[1] != "6:40"
  tab.cancel_touch()
  shown = clip_times(tab)
  tab.reload()
  expect clip_times(tab) == shown
}

test "a click on the slider's track brings a thumb there, even if it then slips" {
  tab = open_second_song()
  slider = css(".fades")
  box = tab.bounding_box(slider)
  x = 24.0 + (box.width - 32.0) * 0.75
  tab.point_at(slider, x, box.height / 2.0)
  tab.pointer_down()
  tab.point_at(slider, x + 3.0, box.height / 2.0)
  tab.pointer_up()
  tab.reload()
  expect clip_times(tab)[1] == "5:00"
}
