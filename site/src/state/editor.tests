import json
import test_tabs { BrowserTab, css, open_blank_tab, wait }
import ../rules/helpers { fade_points, six_minute_run, three_minute_run }
import ../rules/song { Part }
import ../views/music { saved_plan }
import ../views/pages {
  ask_for, enter, nearly_spare, open_second_song, open_with, second_song_trimmed, three_songs,
}

with test_tabs

test "Undo takes back the last 200 edits and no more, and the keys redo one" {
  set_time_limit(4m)
  tab = open_with(three_minute_run([(300, :calm)]))
  tab.focus("Fade-out of Song 1")
  for _ in 0..201 { tab.press("left") }
  expect fade_points(saved_plan(tab)) == ["0:00–1:39"]
  for _ in 0..200 { tab.press("ctrl+z") }
  expect fade_points(saved_plan(tab)) == ["0:00–4:59"] and tab.is_disabled("Undo")
  tab.press("ctrl+shift+z")
  expect fade_points(saved_plan(tab)) == ["0:00–4:58"]
}

test "a tab that was asleep doesn't erase a part that another tab kept meanwhile" {
  tab = open_with(three_songs())
  var newer = three_songs()
  newer.change_song(1, song => song.keep(Part { from: 150, to: 180 }))
  tab.store(:local, "plan", json.encode(newer), is_heard: false)
  enter(tab, "Running pace", "7:00")
  tab.reload()
  tab.click(css(".song .title", text: "Song 1"))
  expect tab.texts(css(".kept-part")) == ["2:30–3:00"]
}

// There's one of these for each way in which the page saves, and for each edit that relies on
// what's drawn, such as a round's place or a song's length.
type Edit =
  | pace
  | round
  | keep
  | length
  | fade
  | slide
  | remove
  | add
  | paste
  | suggest
  | skip_intros
  | undo
  | redo

fn make(tab: BrowserTab, kind: Edit) {
  match kind {
    :pace => enter(tab, "Running pace", "7:00")
    :round => enter(tab, "Run in round 1", "1:00")
    :keep => {
      tab.type("Keep from", "5:00")
      enter(tab, "Keep until", "6:00")
    }
    :length => enter(tab, "Length", "2:30")
    :fade => enter(tab, "Fade out at", "5:00")
    :slide => tab.type("Fade-in second", "30")
    :remove => tab.click("Remove Song 1")
    :add => {
      tab.type("New song's title", "Tin Roof")
      enter(tab, "New song's length", "3:24")
    }
    :paste => {
      tab.click("Paste a list")
      tab.type("One song on each line", "Tin Roof 3:24")
      tab.click("Add these songs")
    }
    :suggest => ask_for(tab, "Suggest a fit")
    :skip_intros => tab.click("Skip the intros")
    :undo => tab.click("Undo")
    :redo => tab.click("Redo")
  }
}

test "no edit replaces a plan that this tab hasn't shown, and the tab catches up" {
  set_time_limit(2m)
  tab = open_second_song()
  for pace in ["13", "14"] { enter(tab, "Walking pace", pace) }
  tab.click("Undo")

  // The other tab has removed the round, and its songs are new ones with the old ids.
  var newer = six_minute_run([(100, :steady), (200, :steady)])
  newer.change_song(2, song => song.keep(Part { from: 160, to: 200 }))
  newer.workout.rounds.clear()
  tab.store(:local, "plan", json.encode(newer), is_heard: false)

  make(tab, Edit.all[each(0..Edit.all.size)])
  expect tab.stored(:local, "plan") == json.encode(newer)
  expect tab.texts(css(".song .energy")) == ["Steady", "Steady"]
  expect tab.is_visible("Another tab changed your plan. Here it is, so please try again.")
  expect tab.is_disabled("Undo") and tab.is_disabled("Redo")
}

test "a form that's refused keeps what she typed, and works when she tries again" {
  (kind, button, row, made) = each(
    (Edit.add, "Add song", ".song .title", "Tin Roof"),
    (Edit.paste, "Add these songs", ".song .title", "Tin Roof"),
    (Edit.keep, "Keep", ".kept-part", "5:00–6:00"),
  )
  tab = open_second_song()
  tab.store(:local, "plan", json.encode(second_song_trimmed()), is_heard: false)
  make(tab, kind)
  expect tab.count(css(row, text: made)) == 0
  wait(1s)
  tab.click(button)
  expect tab.count(css(row, text: made)) == 1
}

test "edits that a full browser couldn't save are kept, and saved once there's room" {
  tab = open_with(three_songs())
  tab.set_storage_full(true)
  enter(tab, "Running pace", "7:00")
  enter(tab, "Walking pace", "13:00")
  tab.set_storage_full(false)
  tab.click("Remove Song 1")
  tab.reload()
  expect tab.value("Running pace") == "7:00" and tab.value("Walking pace") == "13:00"
}

type Ending = mouse_up | finger_up | canceled

test "a drag whose control has gone is saved if she lets go, and dropped if it's interrupted" {
  set_time_limit(2m)
  tab = open_with(nearly_spare())
  tab.resize(1280, 1200)
  tab.click(css(".song .title", text: "Song 1"))
  handle = "Fade-out of Song 2"
  control = each(handle, css(".whole-song"), css(".fades"))
  middle = tab.bounding_box(control).height / 2.0
  ending = each(Ending.mouse_up, Ending.finger_up, Ending.canceled)
  if ending == :mouse_up {
    tab.point_at(control, 8.0, middle)
    tab.pointer_down()
    tab.point_at(control, 45.0, middle)
  } else {
    tab.finger_down(control, 8.0, middle)
    tab.finger_move(control, 45.0, middle)
  }

  if control != handle { tab.press_in("Done", "enter") }
  expect tab.count(control) == 0
  match ending {
    :mouse_up => tab.pointer_up()
    :finger_up => tab.finger_up()
    :canceled => tab.cancel_touch()
  }

  // A touch gets a pointercancel as Done is pressed, before the finger lifts.
  is_interrupted = ending == :canceled or (ending == :finger_up and control != handle)
  expect tab.is_disabled("Undo") == is_interrupted
  shown = (tab.texts(css(".pocket li")), tab.count(css(".clip .kept")))
  tab.reload()
  expect (tab.texts(css(".pocket li")), tab.count(css(".clip .kept"))) == shown
}

test "two saved songs with one id aren't removed together" {
  tab = open_blank_tab()
  tab.store(:local, "plan", json.encode(three_songs()).replace(`"id":3`, `"id":2`))
  tab.visit("/")
  tab.click("Remove Song 3")
  expect tab.texts(css(".song .title")) == ["Song 1", "Song 2"]
}
