import test_tabs { BrowserTab, css, open_tab }
import ../rules/helpers { short_plan }
import ../rules/samples { first_plan }
import ../rules/song { Part }
import ../rules/song_file { SongFile }
import ./music { add_files, saved_plan, saved_songs, wav_of }
import ./pages { open_with }

with test_tabs

const in_songs = "[aria-label='Your songs'] .made-up"
const above_card = "[aria-label='Pocket card'] .made-up"

// What "Your songs" says, and what it says above the card.
fn notices(tab: BrowserTab) -> (List<Text>, List<Text>) {
  (tab.texts(css("{in_songs} p")), tab.texts(css("{above_card} p")))
}

fn remove_them(tab: BrowserTab, notice: Str) {
  tab.click(css("{notice} button", text: "Remove the made-up songs"))
}

fn file_of(seconds: Int) -> List<u8> { wav_of(seconds * 3000, 3000, 1, (_, _) => 1000) }

test "after she adds files she's still told of the made-up songs, and can remove just those" {
  set_time_limit(2m)
  tab = open_tab("/")
  add_files(tab, ["A", "B", "C"].map(title => ("{title}.wav", file_of(200))))
  expect notices(tab) == (["12 songs are made up."], ["12 songs are made up."])
  before = saved_plan(tab)
  remove_them(tab, each(in_songs, above_card))
  expect saved_plan(tab).songs == before.songs[12..] and notices(tab) == ([], [])
  expect tab.texts(css(".song .title")) == ["A", "B", "C"]
  expect tab.texts(css(".pocket header > *"))[..2] == ["Turn around at", "12:11"]
  tab.click("Undo")
  expect saved_plan(tab) == before and notices(tab).0 == ["12 songs are made up."]
}

test "a sample song that has a file is hers, and so is one of its title with another length" {
  tab = open_tab("/")
  add_files(tab, [("Porch Light.wav", file_of(188))])
  tab.type("New song's title", "Second Wind")
  tab.type("New song's length", "4:00")
  tab.type("New song's energy", "Steady")
  tab.click("Add song")
  expect notices(tab).0 == ["11 songs are made up."]
  remove_them(tab, in_songs)
  expect saved_songs(tab)
    == ["Porch Light 0:00–3:08 of 188 calm", "Second Wind 0:00–4:00 of 240 steady"]
  expect saved_plan(tab).songs.map(song => song.file is not none) == [true, false]
}

// What she has done to one of the sample's songs. After the last three, it's hers.
type Change = nothing | trimmed_and_kept | renamed | other_length | given_file
type Sample = Int where 0 <= it < 12
type Picks = List<(Sample, Change)> where it.size <= 6

test "in any playlist the made-up songs are counted, flagged on the card, and removed alone" (
  picks: Picks,
) {
  set_time_limit(3m)
  samples = first_plan().songs
  var plan = short_plan([]), made_up = List<Int>()
  for at, (pick, change) in picks {
    (id, sample) = (at + 1, samples[pick])
    plan.add_song(sample.title, sample.length, :steady)
    match change {
      :nothing => {}
      :trimmed_and_kept => plan.change_song(id, song => {
        song.fade_out_at(100)
        song.keep(Part { from: 5, to: 15 })
      })
      :renamed => plan.change_song(id, song => song.title = samples[(pick + 1) % 12].title)
      :other_length => plan.change_song(id, song => song.set_length(sample.length + 1))
      :given_file =>
        _ = plan.choose_file(id, SongFile { key: "lost", title: "", length: sample.length })
    }

    if change is :nothing | :trimmed_and_kept { made_up.push(id) }
  }

  tab = open_with(plan)
  words = if made_up.size == 1 { "1 song is made up." } else { "{made_up.size} songs are made up." }
  on_card = tab.count(css(".pocket li small:not(.what)"))
  expect notices(tab).0 == List.filled(Int(not made_up.is_empty()), words)
  expect notices(tab).1 == List.filled(Int(made_up.any(id => id <= on_card)), words)
  if made_up.is_empty() { return }
  remove_them(tab, in_songs)
  expect saved_plan(tab).songs == plan.songs.filter(song => not made_up.has(song.id))
}
