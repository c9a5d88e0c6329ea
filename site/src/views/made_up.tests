import json
import random
import test_tabs { BrowserTab, becomes_true, css, open_tab, role, wait }
import ../rules/helpers { give_file, half_minute_run, three_minute_run }
import ../rules/made_up_songs
import ../rules/plan { Plan }
import ../rules/song { Part }
import ./music { add_files, hum, saved_plan, saved_songs }
import ./pages { ask_for, open_with, spares }

with test_tabs

const in_songs = "[aria-label='Your songs'] .made-up"
const above_card = "[aria-label='Pocket card'] .made-up"

// What "Your songs" says, and what it says above the card.
fn notices(tab: BrowserTab) -> (List<Text>, List<Text>) {
  (tab.texts(css("{in_songs} p")), tab.texts(css("{above_card} p")))
}

fn remove_them(tab: BrowserTab, notice: Str) {
  tab.click(css("{notice} button", text: "Remove the made-up songs"))
}

test "the sample's songs are said to be made up" {
  tab = open_tab("/")
  notice = "12 songs are made up."
  expect tab.is_visible(notice)
  tab.click("Remove all")
  expect not tab.is_visible(notice)
}

test "after she adds files she's still told of the made-up songs, and can remove just those" {
  set_time_limit(2m)
  tab = open_tab("/")
  add_files(tab, ["A", "B", "C"].map(title => ("{title}.wav", hum(2000, rate: 3000))))
  expect notices(tab) == (["12 songs are made up."], ["12 songs are made up."])
  before = saved_plan(tab)
  remove_them(tab, each(in_songs, above_card))
  expect saved_plan(tab).songs == before.songs[12..] and notices(tab) == ([], [])
  expect tab.texts(css(".song .title")) == ["A", "B", "C"]
  expect tab.texts(css(".pocket header > *"))[..2] == ["Turn around at", "12:11"]
  tab.click("Undo")
  expect saved_plan(tab) == before and notices(tab).0 == ["12 songs are made up."]
}

test "a song with a file isn't called made up, whatever its title" {
  var plan = half_minute_run()
  plan.add_song("Porch Light", 188, :calm)
  tab = open_with(plan)
  hint = "1 song is made up."
  expect tab.is_visible(hint)
  add_files(tab, [("Porch Light.wav", hum(1880))])
  expect not tab.is_visible(hint)
}

test "a sample song that has a file is hers, and so is one of its title with another length" {
  tab = open_tab("/")
  add_files(tab, [("Porch Light.wav", hum(1880, rate: 3000))])
  tab.type("New song's title", "Second Wind")
  tab.type("New song's length", "4:00")
  tab.type("New song's energy", "Steady")
  tab.click("Add song")
  expect notices(tab).0 == ["11 songs are made up."]
  remove_them(tab, in_songs)
  expect saved_songs(tab)
    == ["Porch Light 0:00–3:08 of 188 calm", "Second Wind 0:00–4:00 of 240 steady"]
  expect saved_plan(tab).songs.map(song => song.file is not none) == [true, false]
}

// What she has done to one of the sample's songs. After any but the first two, it's hers.
type Change = nothing | trimmed_and_kept | renamed | other_length | given_file | typed_over_file

fn add_made_up(edit plan: Plan, pick: Int, change: Change) {
  (title, length, _) = made_up_songs.all[pick]
  plan.add_song(title, length, :steady)
  id = plan.songs.size
  if change is :given_file | :typed_over_file { give_file(edit plan, id, "lost") }

  plan.change_song(id, song => match change {
    :nothing | :given_file => {}
    :trimmed_and_kept => {
      song.fade_out_at(100)
      song.keep(Part { from: 5, to: 15 })
    }
    :renamed => song.title = made_up_songs.all[(pick + 1) % 12].0
    :other_length => song.set_length(length + 1)
    :typed_over_file => song.set_length(length)
  })
}

test "in any playlist the made-up songs are counted, flagged on the card, and removed alone" {
  set_time_limit(3m)
  tab = open_tab("/")
  var rng = random.new(1)
  for round in 0..42 {
    var plan = three_minute_run([]), made_up = List<Int>()
    for id in 1..=round % 7 {
      change = Change.all[rng.below(Change.all.size)]
      add_made_up(edit plan, rng.below(12), change)
      if change is :nothing | :trimmed_and_kept { made_up.push(id) }
    }

    tab.store(:local, "plan", json.encode(plan))
    wait(1s)
    count = made_up.size
    words = if count == 1 { "1 song is made up." } else { "{count} songs are made up." }
    on_card = tab.count(css(".pocket li small:not(.what)"))
    expect notices(tab).0 == List.filled(Int(count > 0), words)
    expect notices(tab).1 == List.filled(Int(made_up.any(id => id <= on_card)), words)
    if count > 0 { remove_them(tab, in_songs) }
    expect saved_plan(tab).songs == plan.songs.filter(song => not made_up.has(song.id))
  }
}

test "on a first visit her own files take the place of the made-up songs, in one step of Undo" {
  set_time_limit(3m)
  tab = open_tab("/")
  quiet = hum(2100, rate: 3000)
  add_files(tab, List.filled_by(10, at => ("Track {at + 1}.wav", copy quiet)))
  before = saved_plan(tab)
  ask_for(tab, "Suggest a fit")
  made_up = before.songs[..12]
  expect made_up.all(song => spares(tab).has(song.title))
  expect made_up.count(song => not song.keeps.is_empty()) == 3
  for song in before.songs {
    now = saved_plan(tab).song(song.id) else panic("a song was lost")
    expect now.keeps == song.keeps and now.file == song.file
  }

  tab.click("Save the mix")
  expect becomes_true(
    10s,
    () => tab.count(css(".saving")) == 1 and not tab.has_text(css(".saving"), "0:00 of"),
  )
  expect tab.count(role(:dialog)) == 0
  tab.click("Cancel")
  tab.click("Undo")
  expect saved_plan(tab) == before and before.songs[0].title == "Neon Shoelaces"
}

test "the notices fit a phone, and aren't printed or copied with the card" {
  tab = open_tab("/")
  tab.resize(320, 740)
  expect tab.is_visible(css(above_card)) and not tab.overflows_horizontally(css("html"))
  tab.click("Copy")
  expect tab.copied()?.contains("made up") == false
  tab.set_printing(true)
  expect tab.is_visible("Turn around during") and not tab.is_visible(css(above_card))
}

test "the keyboard keeps its place when the button goes" {
  (notice, section) = each((in_songs, "Your songs"), (above_card, "Pocket card"))
  tab = open_tab("/")
  tab.press_in(css("{notice} button"), "enter")
  expect tab.count(css(".song")) == 0
  expect tab.count(css("[aria-label='{section}']:focus-within")) == 1
}
