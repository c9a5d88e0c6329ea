import test_tabs { becomes_true, css, open_blank_tab, open_tab, wait }
import ./rules/song { Part }
import ./rules/workout { Round }
import ./views/pages { ask_for, clip_times, enter, open_second_song, open_with, three_songs }

with test_tabs

test "a first visit shows a whole trip, with its scores, its card and its mix" {
  tab = open_tab("/")
  expect tab.texts(css(".caption.total")) == ["2.45 km in 24:00, out and back"]
  expect tab.texts(css(".score b")) == ["0 of 8", "23%"]
  expect tab.texts(css(".pocket header > *"))
    == ["Turn around during", "Green Light Go", "1:58 after it comes on, at 12:11 on your watch."]
  expect tab.texts(css(".mix-size")) == ["26:13, 277 MB"]
  expect tab.texts(css(".song:has(.missed) .title")) == ["Second Wind"]
  expect tab.texts(css(".missed")) == ["You'll be home before a kept part ends"]
}

test "the example in README.md runs as shown" {
  tab = open_tab("/")
  tab.click(css("[aria-label='Your songs'] button", text: "Remove the made-up songs"))
  tab.click("Remove round 1")
  expect tab.texts(css(".caption.total")) == ["1.80 km in 18:00, out and back"]
  tab.click("Paste a list")
  tab.type(
    "One song on each line",
    """
      Front Door 5:20 calm
      Uphill 3:30 lively
      Breather 2:40 calm
      Downhill 3:15 lively
      Last Corner 5:30 calm
      """,
  )
  tab.click("Add these songs")
  ask_for(tab, "Fit fades only")
  expect tab.texts(css(".score b")) == ["4 of 4", "100%"]
  tab.click("Copy")
  expect tab.copied() == """
    Turn around during Breather
    1:00 after it comes on, at 9:00 on your watch.

    0:00 WALK Front Door (0:00–5:00)
    5:00 RUN Uphill (0:00–3:00)
    8:00 WALK Breather (0:00–2:00)
    9:00 TURN
    10:00 RUN Downhill (0:00–3:00)
    13:00 WALK Last Corner (0:00–5:30)
    18:00 HOME
    """
  expect tab.texts(css(".mix-size")) == ["18:30, 196 MB"]
  tab.click("Save the mix")
  expect becomes_true(10s, () => tab.is_visible("5 songs have no file"))
  tab.click("Save it anyway")
  expect tab.has_text(css(".saving"), " of 18:30")
}

test "a change can be undone and redone, and outlasts a reload" {
  tab = open_with(three_songs())
  expect tab.is_disabled("Undo")
  ask_for(tab, "Suggest a fit")
  tab.press("ctrl+z")
  expect clip_times(tab) == ["3:20", "6:40", "6:40"]
  tab.click("Redo")
  tab.reload()
  expect clip_times(tab) == ["2:00", "6:00", "6:40"]
}

test "Undo can't erase what another tab did" {
  first = open_tab("/")
  ask_for(first, "Fit fades only")
  second = open_tab("/")
  ask_for(second, "Suggest a fit")
  expect clip_times(first) == clip_times(second) and first.is_disabled("Undo")
}

test "a double click on a button that removes something does just what one click does" {
  button = each("Stop keeping 1:00–2:30", "Remove round 1", "Remove Song 1")
  var plan = three_songs()
  plan.change_song(2, song => song.keep(Part { from: 200, to: 220 }))
  plan.workout.rounds.push(Round { run: 60, walk: 90 })
  tab = open_with(plan)
  tab.click(css(".song .title", text: "Song 2"))
  tab.click(button)
  after_one = tab.stored(:local, "plan")
  tab.click("Undo")
  wait(1s)
  tab.double_click(button)
  expect tab.stored(:local, "plan") == after_one
}

test "a saved plan that can't be read gives way to the sample, with a warning" {
  tab = open_blank_tab()
  tab.store(:local, "plan", "[1, 2")
  tab.visit("/")
  expect tab.is_visible("Your saved plan couldn't be read, so this is the sample.")
}

test "the page fits a phone, with a song open and a long title" {
  tab = open_second_song()
  enter(tab, "Title", "Supercalifragilistic".repeat(6))
  tab.resize(360, 740)
  expect not tab.overflows_horizontally(css("html"))
}

test "random use never panics" {
  set_time_limit(2m)
  open_second_song().run_random_steps(120)
}
