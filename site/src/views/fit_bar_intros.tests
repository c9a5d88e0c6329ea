// The "Skip the intros" button.
import json
import test_tabs { BrowserTab, css, wait }
import ../rules/helpers { fade_points, minute_runs, six_minute_run, three_minute_run }
import ../rules/song { Part }
import ../rules/workout { Workout }
import ./music { saved_plan }
import ./pages { ask_for, open_with, three_songs }

with test_tabs

const nothing_skipped = "No intro could be skipped, so nothing has changed."

// The card's lines that have a song.
fn card_songs(tab: BrowserTab) -> List<Text> {
  tab.texts(css(".pocket li")).filter(line => line.contains("–"))
}

test "skipping the intros moves the fades of the lively songs on the card, and no time or score" {
  tab = open_with(minute_runs())
  tab.click(css(".song .title", text: "B"))
  expect tab.texts(css(".score b")) == ["4 of 4", "100%"]
  tab.click("Skip the intros")
  expect tab.is_visible("Skipped the intros of 2 songs.")
  expect fade_points(saved_plan(tab))
    == ["0:00–1:00", "0:20–1:20", "0:00–1:00", "0:20–1:20", "0:00–3:00", "0:00–1:00"]
  expect tab.texts(css(".score b")) == ["4 of 4", "100%"]
  expect card_songs(tab) == [
    "0:00 Walk A 0:00–1:00",
    "1:00 Run B 0:20–1:20",
    "2:00 Walk C 0:00–1:00",
    "3:00 Run D 0:20–1:20",
    "4:00 Walk E 0:00–3:00",
  ]
  expect tab.texts(css(".turning .when")) == ["2:30"] and tab.texts(css(".pocket h3")) == ["C"]
  expect tab.value("Fade in at") == "0:20" and tab.value("Fade out at") == "1:20"
  expect tab.value("Fade-in second") == "20" and tab.value("Fade-out second") == "80"
}

test "a second press skips nothing, and one Undo takes back the first" {
  tab = open_with(minute_runs())
  tab.click("Skip the intros")
  once = saved_plan(tab)
  expect not tab.is_visible(nothing_skipped)
  tab.click("Skip the intros")
  expect tab.is_visible(nothing_skipped) and saved_plan(tab) == once
  tab.click("Undo")
  expect saved_plan(tab) == minute_runs() and tab.is_disabled("Undo")
}

test "a song that ends too soon skips what it can, and one that starts after its intro stays" {
  var plan = minute_runs()
  plan.change_song(2, song => song.set_length(68))
  plan.change_song(4, song => song.fade_in_at(45))
  plan.change_song(4, song => song.fade_out_at(105))
  tab = open_with(plan)
  tab.click("Skip the intros")
  expect tab.is_visible("Skipped the intro of 1 song.")
  expect card_songs(tab)[1] == "1:00 Run B 0:08–1:08"
  expect card_songs(tab)[3] == "3:00 Run D 0:45–1:45"
}

test "a song that plays only half its intro skips all of it, and lasts as long" {
  var plan = minute_runs()
  plan.change_song(2, song => song.fade_out_at(10))
  tab = open_with(plan)
  tab.click("Skip the intros")
  expect card_songs(tab)[1..3] == ["1:00 Run B 0:20–0:30", "1:10 C 0:00–1:00"]
}

test "a kept part of an intro isn't skipped, and only a song that moves is counted" {
  var plan = minute_runs()
  plan.change_song(2, song => song.keep(Part { from: 12, to: 30 }))
  plan.change_song(4, song => song.keep(Part { from: 5, to: 15 }))
  tab = open_with(plan)
  tab.click("Skip the intros")
  expect tab.is_visible("Skipped the intro of 1 song.")
  expect card_songs(tab)[1] == "1:00 Run B 0:12–1:12"
  expect card_songs(tab)[3] == "3:00 Run D 0:05–1:05"
}

test "if no intro can be skipped she's told so, and there's nothing to undo" {
  var plan = minute_runs()
  plan.change_song(2, song => song.set_length(60))
  plan.change_song(4, song => song.fade_in_at(20))
  plan.change_song(4, song => song.fade_out_at(80))
  tab = open_with(plan)
  tab.click("Skip the intros")
  expect tab.is_visible(nothing_skipped) and saved_plan(tab) == plan and tab.is_disabled("Undo")
}

test "with no songs or no workout, there are no intros to skip" {
  var idle = minute_runs()
  idle.workout = Workout { warm_up: 0, rounds: [], cool_down: 0 }
  expect open_with(each(six_minute_run([]), idle)).is_disabled("Skip the intros")
}

test "a suggestion brings an intro back, unless it finds nothing to change" {
  var plan = three_minute_run([(180, :calm), (300, :lively), (240, :calm)])
  plan.change_song(2, song => song.fade_out_at(180))
  tab = open_with(plan)
  tab.click("Skip the intros")
  expect fade_points(saved_plan(tab))[1] == "0:20–3:20"
  ask_for(tab, "Fit fades only")
  expect fade_points(saved_plan(tab)) == ["0:00–2:00", "0:00–3:00", "0:00–4:00"]
  expect tab.texts(css(".score b")) == ["2 of 2", "100%"]

  tab.click("Skip the intros")
  no_better = "No better fit was found, so nothing has changed."
  expect not tab.is_visible(no_better)
  ask_for(tab, each("Fit fades only", "Suggest a fit"))
  expect tab.is_visible(no_better)
  expect fade_points(saved_plan(tab)) == ["0:00–2:00", "0:20–3:20", "0:00–4:00"]
}

test "a skip that's refused for another tab's plan reports no skip, and works the next time" {
  tab = open_with(three_songs())
  tab.store(:local, "plan", json.encode(minute_runs()), is_heard: false)
  tab.click("Skip the intros")
  expect tab.count(css(".toast")) == 1 and saved_plan(tab) == minute_runs()
  expect tab.is_visible("Another tab changed your plan. Here it is, so please try again.")
  wait(1s)
  tab.click("Skip the intros")
  expect tab.is_visible("Skipped the intros of 2 songs.")
}
