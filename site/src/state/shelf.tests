import test_tabs { BrowserTab, becomes_true, css, open_tab, wait }
import ../rules/helpers { half_minute_run }
import ../views/music { add_files, file_key, hum, saved_plan }
import ../views/pages { ask_for, enter, open_with }

with test_tabs

fn open_with_typed(titles: [Str]) -> BrowserTab {
  var plan = half_minute_run()
  for title in titles { plan.add_song(title, 45, :calm) }
  open_with(plan)
}

fn fileless(tab: BrowserTab) -> List<Text> { tab.texts(css(".song:has(.no-file) .title")) }

test "once any song has a file, each one without says so" {
  tab = open_with_typed(["A", "B", "C"])
  expect fileless(tab) == []
  add_files(tab, [("b.wav", hum(200))])
  expect fileless(tab) == ["A", "C"] and tab.texts(css(".no-file")) == ["No file", "No file"]
  tab.click("Undo")
  expect fileless(tab) == []
}

test "a file follows its song through renaming, a suggestion and a reload" {
  tab = open_with_typed(["A", "B"])
  add_files(tab, [("A.wav", hum(600)), ("B.wav", hum(200))])
  tab.click(css(".song .title", text: "A"))
  enter(tab, "Title", "B")
  ask_for(tab, "Suggest a fit")
  tab.reload()
  songs = saved_plan(tab).songs
  expect songs.any(song => song.played.seconds() < song.length) and fileless(tab) == []
  for at, song in songs {
    expect tab.stored_file(file_key(tab, at))?.body == hum(if song.id == 1 { 600 } else { 200 })
  }
}

test "a song whose file is lost says so, and takes a file of its title or a typed length" {
  tab = open_with_typed([])
  add_files(tab, [("A.wav", hum(200)), ("B.wav", hum(200)), ("C.wav", hum(200))])
  for at in 1..3 { tab.store_file(file_key(tab, at), none) }
  if each(false, true) { tab.reload() }
  wait(1s)
  expect fileless(tab) == ["B", "C"]
  add_files(tab, [("B.wav", hum(300))])
  tab.click(css(".song .title", text: "C"))
  enter(tab, "Length", "0:40")
  expect saved_plan(tab).songs.map(song => song.length) == [20, 30, 40] and fileless(tab) == ["C"]
}

// She has added A and B, and removed B. Returns where their files are.
fn remove_second(tab: BrowserTab) -> (Text, Text) {
  add_files(tab, [("A.wav", hum(200)), ("B.wav", hum(300))])
  keys = (file_key(tab, 0), file_key(tab, 1))
  tab.click("Remove B")
  keys
}

test "a file that no song uses is deleted by her next visit, and no other is" {
  tab = open_with_typed([])
  (used, unused) = remove_second(tab)
  expect tab.stored_file(unused) is not none
  tab.reload()
  expect becomes_true(10s, () => tab.stored_file(unused) is none)
  expect tab.stored_file(used) is not none
}

test "a second tab doesn't delete a file that the first could bring back by Undo" {
  first = open_with_typed([])
  (_, unused) = remove_second(first)
  first.store_file("song/stray", hum(100))
  second = open_tab("/")
  expect becomes_true(10s, () => second.stored_file("song/stray") is none)
  first.click("Undo")
  wait(1s)
  expect fileless(second) == [] and second.stored_file(unused)?.body == hum(300)
}

test "no file is deleted while the saved plan can't be read" {
  tab = open_with_typed([])
  (used, _) = remove_second(tab)
  tab.store(:local, "plan", "[1, 2")
  tab.reload()
  wait(10s)
  expect tab.stored_file(used) is not none
}
