import test_tabs { BrowserTab, css, open_tab }
import ./music { add_files, saved_plan, saved_songs, wav_of }

with test_tabs

const in_songs = "[aria-label='Your songs'] .made-up"
const above_card = "[aria-label='Pocket card'] .made-up"

// What "Your songs" says, and what it says above the card.
fn notices(tab: BrowserTab) -> (List<Text>, List<Text>) {
  (tab.texts(css("{in_songs} p")), tab.texts(css("{above_card} p")))
}

fn remove_them(tab: BrowserTab, notice: Str) {
  tab.click(css("{notice} button", text: "Remove the made-up songs"))
}

fn file_of(seconds: Int) -> List<u8> { wav_of(seconds * 3000, 3000, 1, (_, _) => 1000) }

test "after she adds files she's still told of the made-up songs, and can remove just those" {
  set_time_limit(2m)
  tab = open_tab("/")
  add_files(tab, ["A", "B", "C"].map(title => ("{title}.wav", file_of(200))))
  expect notices(tab) == (["12 songs are made up."], ["12 songs are made up."])
  before = saved_plan(tab)
  remove_them(tab, each(in_songs, above_card))
  expect saved_plan(tab).songs == before.songs[12..] and notices(tab) == ([], [])
  expect tab.texts(css(".song .title")) == ["A", "B", "C"]
  expect tab.texts(css(".pocket header > *"))[..2] == ["Turn around at", "12:11"]
  tab.click("Undo")
  expect saved_plan(tab) == before and notices(tab).0 == ["12 songs are made up."]
}

test "a sample song that has a file is hers, and so is one of its title with another length" {
  tab = open_tab("/")
  add_files(tab, [("Porch Light.wav", file_of(188))])
  tab.type("New song's title", "Second Wind")
  tab.type("New song's length", "4:00")
  tab.type("New song's energy", "Steady")
  tab.click("Add song")
  expect notices(tab).0 == ["11 songs are made up."]
  remove_them(tab, in_songs)
  expect saved_songs(tab)
    == ["Porch Light 0:00–3:08 of 188 calm", "Second Wind 0:00–4:00 of 240 steady"]
  expect saved_plan(tab).songs.map(song => song.file is not none) == [true, false]
}
