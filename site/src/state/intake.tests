import test_tabs { BrowserTab, becomes_true, css, wait }
import ../rules/helpers { half_minute_run }
import ../rules/song { Part }
import ../views/music { choose_file, file_key, hum, saved_songs }
import ../views/pages { open_with }

with test_tabs

fn open_tin_roof() -> BrowserTab {
  var plan = half_minute_run()
  plan.add_song("Tin Roof", 45, :lively)
  plan.change_song(1, song => song.keep(Part { from: 10, to: 20 }))
  tab = open_with(plan)
  tab.click(css(".song .title"))
  tab
}

test "a song's editor chooses and replaces its file, whose length can't be typed over" {
  tab = open_tin_roof()
  expect tab.is_enabled("Length")
  choose_file(tab, "Choose its file", "track01.wav", hum(305))
  expect saved_songs(tab) == ["Tin Roof 0:00–0:30 of 30 lively"]
  expect tab.value("Length") == "0:30" and tab.is_disabled("Length")
  choose_file(tab, "Replace its file", "track02.wav", hum(500))
  expect tab.value("Length") == "0:50" and tab.stored_file(file_key(tab, 0))?.body == hum(500)
  tab.click("Undo")
  expect tab.value("Length") == "0:30" and tab.stored_file(file_key(tab, 0))?.body == hum(305)
}

test "a chosen file that would cut a kept part is refused, with its name and the reason" {
  tab = open_tin_roof()
  choose_file(tab, "Choose its file", "track01.wav", hum(199))
  expect tab.is_visible("track01.wav wasn't added. It's so short that it would cut a kept part.")
  expect tab.is_disabled("Undo")
}

test "a file that's ready during a drag waits for it, so the part that she's marking is kept" {
  tab = open_tin_roof()
  tab.add_file("Tin Roof.wav", "audio/wav", hum(450))
  width = tab.bounding_box(css(".whole-song")).width
  tab.point_at(css(".whole-song"), width * 30.0 / 45.0, 10.0)
  tab.pointer_down()
  tab.point_at(css(".whole-song"), width * 40.0 / 45.0, 10.0)
  tab.type(each("Add music files", "Choose its file"), "Tin Roof.wav")
  wait(1s)
  tab.pointer_up()
  expect becomes_true(1m, () => tab.is_disabled("Length"))
  expect tab.texts(css(".kept-part")) == ["0:10–0:20", "0:30–0:40"]
}
