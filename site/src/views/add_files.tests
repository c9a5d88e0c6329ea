import test_tabs { BrowserTab, css }
import ../rules/helpers { half_minute_run }
import ../rules/song { Part }
import ./music { add_files, file_key, hum, saved_plan, saved_songs, wav_of }
import ./pages { open_with }

with test_tabs

fn refusals(tab: BrowserTab) -> List<Text> { tab.texts(css(".refused li")) }

test "files become steady songs in one step of Undo, and those that are refused are named" {
  tab = open_with(half_minute_run())
  add_files(tab, [
    ("Porch Light.wav", hum(209)),
    ("notes.txt", "Buy new shoes".bytes),
    ("Tin Roof.v2.wav", hum(300)),
    ("Blip.wav", hum(99)),
  ])
  expect saved_songs(tab)
    == ["Porch Light 0:00–0:20 of 20 steady", "Tin Roof.v2 0:00–0:30 of 30 steady"]
  expect refusals(tab) == [
    "notes.txt wasn't added. This browser can't read it as music.",
    "Blip.wav wasn't added. It's shorter than 0:10.",
  ]

  tab.click("Undo")
  expect saved_songs(tab) == [] and tab.is_disabled("Undo")
  tab.click("Redo")
  expect tab.texts(css(".song .title")) == ["Porch Light", "Tin Roof.v2"]
  expect tab.stored_file(file_key(tab, 0))?.body == hum(209)
  expect tab.stored_file(file_key(tab, 1))?.body == hum(300)
}

test "a file goes to the song of its title unless it would cut a kept part, and only once" {
  var plan = half_minute_run()
  plan.add_song("Tin Roof", 45, :lively)
  plan.change_song(1, song => song.keep(Part { from: 30, to: 40 }))
  tab = open_with(plan)
  add_files(tab, [("tin roof.wav", hum(395))])
  expect refusals(tab)
    == ["tin roof.wav wasn't added. It's so short that it would cut a kept part."]
  expect saved_plan(tab) == plan and tab.is_disabled("Undo")

  add_files(tab, [("tin roof.wav", hum(420))])
  expect saved_songs(tab) == ["Tin Roof 0:00–0:42 of 42 lively"] and refusals(tab) == []
  add_files(tab, [("tin roof.wav", hum(420))])
  expect saved_songs(tab) == ["Tin Roof 0:00–0:42 of 42 lively", "tin roof 0:00–0:42 of 42 steady"]
  expect saved_plan(tab).songs[0].keeps == [Part { from: 30, to: 40 }]
}

test "a file of just ten seconds at 48,000 Hz isn't a second short" {
  tab = open_with(half_minute_run())
  add_files(tab, [("Ten.wav", wav_of(480_000, 48_000, 1, (_, _) => 0))])
  expect saved_songs(tab) == ["Ten 0:00–0:10 of 10 steady"]
}

test "a file is refused if it can't be stored" {
  tab = open_with(half_minute_run())
  tab.set_storage_full(true)
  add_files(tab, [("A.wav", hum(100))])
  expect refusals(tab) == ["A.wav wasn't added. This browser couldn't store it."]
  expect tab.count(css(".song")) == 0
}

test "files are added until the playlist is full" {
  var plan = half_minute_run()
  for _ in 0..59 { plan.add_song("Typed", 20, :calm) }
  tab = open_with(plan)
  add_files(tab, [("A.wav", hum(100)), ("B.wav", hum(100)), ("Typed.wav", hum(100))])
  expect refusals(tab) == ["B.wav wasn't added. A playlist holds 60 songs."]
  songs = saved_songs(tab)
  expect songs[0] == "Typed 0:00–0:10 of 10 calm" and songs[59..] == ["A 0:00–0:10 of 10 steady"]
}
