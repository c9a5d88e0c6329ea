import json
import test_tabs { BrowserTab, becomes_true, css, open_tab, role, wait }
import ../rules/helpers {
  fade_points, half_minute_run, minute_runs, nearly_there, six_minute_run, three_minute_run,
}
import ../rules/presets { Preset }
import ../rules/song { Energy, Part }
import ../rules/workout { Round, Workout }
import ./music { add_files, file_key, hum, saved_plan }
import ./pages { ask_for, clip_times, clip_titles, open_with, three_songs }

with test_tabs

test "a suggestion fits the songs, and a second one finds nothing to do" {
  tab = open_with(three_songs())

  // The lively song covers 280 of the run's 360 seconds.
  expect tab.texts(css(".score b")) == ["0 of 2", "77%"]
  ask_for(tab, "Suggest a fit")
  expect tab.texts(css(".score b")) == ["2 of 2", "100%"]
  ask_for(tab, "Suggest a fit")
  expect tab.is_visible("No better fit was found, so nothing has changed.")
  expect clip_times(tab) == ["2:00", "6:00", "6:40"]
}

test "fitting only the fades keeps her order" {
  tab = open_with(six_minute_run([(400, :lively), (200, :calm), (400, :calm)]))
  ask_for(tab, "Fit fades only")
  expect clip_titles(tab) == ["Song 1", "Song 2", "Song 3"]
  ask_for(tab, "Suggest a fit")
  expect clip_titles(tab) == ["Song 2", "Song 1", "Song 3"]
}

test "she's told when the music runs out" {
  tab = open_with(six_minute_run([(200, :calm)]))
  expect tab.is_visible("The music stops 10:40 before you're home. Add a song, or trim less.")
}

test "with no songs, there's nothing to suggest" {
  expect open_with(six_minute_run([])).is_disabled("Suggest a fit")
}

test "she's told when she needs more songs, or livelier ones" {
  few = open_with(six_minute_run([(500, :lively), (500, :calm)]))
  expect few.is_visible("You have 3 intervals and 2 songs. Add more to cue every switch.")
  sleepy = open_with(six_minute_run([(300, :lively), (500, :calm), (500, :steady)]))
  expect sleepy.is_visible("The running needs at least 1:00 more of lively music.")
  expect open_with(three_songs()).count(css(".advice")) == 0
}

test "the rings fill as far as their figures say" {
  tab = open_with(six_minute_run([(120, :calm), (270, :lively)]))
  expect tab.attribute(css(".score:first-child .filled"), "stroke-dasharray") == "50 100"
  expect tab.attribute(css(".score:last-child .filled"), "stroke-dasharray") == "75 100"
}

test "the end of the last song is no song change, to the score, the timeline or the card" {
  (length, lively) = each((175, "97%"), (180, "100%"))
  tab = open_with(three_minute_run([(120, :calm), (length, :lively)]))
  expect tab.texts(css(".score b")) == ["1 of 2", lively]
  expect tab.texts(css(".leg")) == ["Walk 2:00", "Run 3:00", "Walk 2:00"]
  expect tab.is_visible(role(:img, "Song change at 2:00"))
  expect tab.is_visible(role(:img, "No song change at 5:00"))
  expect tab.texts(css(".pocket li"))[2..]
    == ["3:30 Turn 0.37 km out", "5:00 Walk by your watch", "7:00 Home 0.73 km in all"]
}

test "the same song's end is a song change once another follows it" {
  tab = open_with(three_minute_run([(120, :calm), (175, :lively), (240, :calm)]))
  expect tab.texts(css(".score b")) == ["2 of 2", "100%"]
  expect tab.texts(css(".leg")) == ["Walk 2:00", "Run 2:55 −5s", "Walk 2:00"]
  expect tab.is_visible(role(:img, "Song change at 4:55"))
  expect tab.texts(css(".pocket li"))[2..]
    == ["3:28 Turn 0.36 km out", "4:55 Walk Song 3 0:00–4:00", "6:55 Home 0.72 km in all"]
}

test "songs that just last the trip still play whole after a suggestion" {
  tab = open_with(three_minute_run([(240, :calm), (180, :lively)]))
  ask_for(tab, each("Suggest a fit", "Fit fades only"))
  expect clip_times(tab).sorted() == ["3:00", "4:00"]
  expect tab.texts(css(".advice"))
    == ["You have 3 intervals and 2 songs. Add more to cue every switch."]
}

test "music that stops early stops no earlier after a suggestion" {
  var plan = three_minute_run([(240, :calm), (210, :lively)])
  plan.workout.cool_down = 180
  tab = open_with(plan)
  advice = "The music stops 0:30 before you're home. Add a song, or trim less."
  expect tab.is_visible(advice)
  ask_for(tab, each("Suggest a fit", "Fit fades only"))
  expect tab.is_visible(advice)
}

test "a suggestion finds the best fit that lasts, when trimming to each switch wouldn't" {
  var plan = three_minute_run([(240, :lively), (180, :calm), (180, :calm)])
  plan.workout = Workout { warm_up: 180, rounds: [Round { run: 120, walk: 0 }], cool_down: 240 }
  tab = open_with(plan)
  expect tab.texts(css(".score b")) == ["0 of 2", "50%"]
  ask_for(tab, "Suggest a fit")
  expect tab.texts(css(".score b"))[1] == "100%" and tab.count(css(".advice")) == 0
}

// She walks 0:20, runs 0:30 and walks 0:20. Only the songs named in `with_files` get their files.
fn open_with_songs(songs: [(Text, Int, Energy)], with_files: Str) -> BrowserTab {
  var plan = half_minute_run()
  for (title, length, energy) in songs { plan.add_song(title, length, energy) }
  tab = open_with(plan)
  filed = songs.filter(((title, _, _)) => with_files.contains(title))
  for (title, length, _) in filed { add_files(tab, [("{title}.wav", hum(10 * length))]) }
  tab
}

const a: (Text, Int, Energy) = ("A", 50, :steady)
const b: (Text, Int, Energy) = ("B", 40, :calm)
const c: (Text, Int, Energy) = ("C", 30, :lively)

fn spares(tab: BrowserTab) -> List<Text> { tab.texts(css(".song.spare .title")) }

test "a spare that has no file, or whose file is lost, isn't put into her mix" {
  set_time_limit(3m)
  is_lost = each(false, true)
  tab = open_with_songs([a, b, c], if is_lost { "ABC" } else { "AB" })
  if is_lost { tab.store_file(file_key(tab, 2), none) }
  expect becomes_true(10s, () => tab.is_visible("No file"))
  ask_for(tab, "Suggest a fit")
  expect spares(tab) == ["C"]

  tab.click("Save the mix")
  expect becomes_true(2m, () => tab.downloads().size == 1)
  mix = tab.downloads()[0].body
  for second in 0..70 { expect mix.le16(44 + 4 * (second * 44_100 + 22_050)) != 0 }
}

test "fitting only the fades doesn't trim her files to reach a song that has none" {
  tab = open_with_songs([a, ("B", 40, :lively), ("C", 30, :calm)], "AB")
  ask_for(tab, "Fit fades only")
  expect spares(tab) == ["C"]
}

// The seconds before 1:10 in which the saved plan has no song with a file.
fn silence_in_mix(tab: BrowserTab) -> Int {
  has_file = saved_plan(tab).songs
    .flat_map(song => List.filled(song.played.seconds(), song.file is not none))
  70 - has_file[..min(70, has_file.size)].count(it => it)
}

test "a first song that has no file becomes a spare, unless her order has to stay" {
  tab = open_with_songs([c, a, b], "AB")
  expect silence_in_mix(tab) == 30
  if each(false, true) {
    ask_for(tab, "Suggest a fit")
    expect spares(tab) == ["C"] and silence_in_mix(tab) == 0
  } else {
    ask_for(tab, "Fit fades only")
    expect clip_titles(tab)[0] == "C" and silence_in_mix(tab) <= 30
  }
}

test "a file that can't last the trip plays whole before she's home" {
  tab = open_with_songs([c, a], "A")
  ask_for(tab, "Suggest a fit")
  expect saved_plan(tab).song(2)?.played.seconds() == 50 and silence_in_mix(tab) == 20
}

test "if every song has its file, or none does, the lively one goes under the run" {
  tab = open_with_songs([a, b, c], each("ABC", ""))
  ask_for(tab, "Suggest a fit")
  expect clip_titles(tab)[1] == "C" and clip_times(tab)[..2] == ["0:20", "0:30"]
  expect tab.texts(css(".score b")) == ["2 of 2", "100%"]
}

test "on a first visit her own files take the place of the made-up songs, in one step of Undo" {
  set_time_limit(3m)
  tab = open_tab("/")
  quiet = hum(2100, rate: 3000)
  add_files(tab, List.filled_by(10, at => ("Track {at + 1}.wav", copy quiet)))
  before = saved_plan(tab)
  ask_for(tab, "Suggest a fit")
  made_up = before.songs[..12]
  expect made_up.all(song => spares(tab).has(song.title))
  expect made_up.count(song => not song.keeps.is_empty()) == 3
  for song in before.songs {
    now = saved_plan(tab).song(song.id) else panic("a song was lost")
    expect now.keeps == song.keeps and now.file == song.file
  }

  tab.click("Save the mix")
  expect becomes_true(
    10s,
    () => tab.count(css(".saving")) == 1 and not tab.has_text(css(".saving"), "0:00 of"),
  )
  expect tab.count(role(:dialog)) == 0
  tab.click("Cancel")
  tab.click("Undo")
  expect saved_plan(tab) == before and before.songs[0].title == "Neon Shoelaces"
}

const nothing_skipped = "No intro could be skipped, so nothing has changed."

// The card's lines that have a song.
fn card_songs(tab: BrowserTab) -> List<Text> {
  tab.texts(css(".pocket li")).filter(line => line.contains("–"))
}

test "skipping the intros moves the fades of the lively songs on the card, and no time or score" {
  tab = open_with(minute_runs())
  tab.click(css(".song .title", text: "B"))
  expect tab.texts(css(".score b")) == ["4 of 4", "100%"]
  tab.click("Skip the intros")
  expect tab.is_visible("Skipped the intros of 2 songs.")
  expect fade_points(saved_plan(tab))
    == ["0:00–1:00", "0:20–1:20", "0:00–1:00", "0:20–1:20", "0:00–3:00", "0:00–1:00"]
  expect tab.texts(css(".score b")) == ["4 of 4", "100%"]
  expect card_songs(tab) == [
    "0:00 Walk A 0:00–1:00",
    "1:00 Run B 0:20–1:20",
    "2:00 Walk C 0:00–1:00",
    "3:00 Run D 0:20–1:20",
    "4:00 Walk E 0:00–3:00",
  ]
  expect tab.texts(css(".turning .when")) == ["2:30"] and tab.texts(css(".pocket h3")) == ["C"]
  expect tab.value("Fade in at") == "0:20" and tab.value("Fade out at") == "1:20"
  expect tab.value("Fade-in second") == "20" and tab.value("Fade-out second") == "80"
}

test "a second press skips nothing, and one Undo takes back the first" {
  tab = open_with(minute_runs())
  tab.click("Skip the intros")
  once = saved_plan(tab)
  expect not tab.is_visible(nothing_skipped)
  tab.click("Skip the intros")
  expect tab.is_visible(nothing_skipped) and saved_plan(tab) == once
  tab.click("Undo")
  expect saved_plan(tab) == minute_runs() and tab.is_disabled("Undo")
}

test "a song that ends too soon skips what it can, and one that starts after its intro stays" {
  var plan = minute_runs()
  plan.change_song(2, song => song.set_length(68))
  plan.change_song(4, song => song.fade_in_at(45))
  plan.change_song(4, song => song.fade_out_at(105))
  tab = open_with(plan)
  tab.click("Skip the intros")
  expect tab.is_visible("Skipped the intro of 1 song.")
  expect card_songs(tab)[1] == "1:00 Run B 0:08–1:08"
  expect card_songs(tab)[3] == "3:00 Run D 0:45–1:45"
}

test "if no intro can be skipped she's told so, and there's nothing to undo" {
  var plan = minute_runs()
  plan.change_song(2, song => song.set_length(60))
  plan.change_song(4, song => song.fade_in_at(20))
  plan.change_song(4, song => song.fade_out_at(80))
  tab = open_with(plan)
  tab.click("Skip the intros")
  expect tab.is_visible(nothing_skipped) and saved_plan(tab) == plan and tab.is_disabled("Undo")
}

test "a song that plays only half its intro skips all of it, and lasts as long" {
  var plan = minute_runs()
  plan.change_song(2, song => song.fade_out_at(10))
  tab = open_with(plan)
  tab.click("Skip the intros")
  expect card_songs(tab)[1..3] == ["1:00 Run B 0:20–0:30", "1:10 C 0:00–1:00"]
}

test "a kept part of an intro isn't skipped, and only a song that moves is counted" {
  var plan = minute_runs()
  plan.change_song(2, song => song.keep(Part { from: 12, to: 30 }))
  plan.change_song(4, song => song.keep(Part { from: 5, to: 15 }))
  tab = open_with(plan)
  tab.click("Skip the intros")
  expect tab.is_visible("Skipped the intro of 1 song.")
  expect card_songs(tab)[1] == "1:00 Run B 0:12–1:12"
  expect card_songs(tab)[3] == "3:00 Run D 0:05–1:05"
}

test "a suggestion brings an intro back, unless it finds nothing to change" {
  var plan = three_minute_run([(180, :calm), (300, :lively), (240, :calm)])
  plan.change_song(2, song => song.fade_out_at(180))
  tab = open_with(plan)
  tab.click("Skip the intros")
  expect fade_points(saved_plan(tab))[1] == "0:20–3:20"
  ask_for(tab, "Fit fades only")
  expect fade_points(saved_plan(tab)) == ["0:00–2:00", "0:00–3:00", "0:00–4:00"]
  expect tab.texts(css(".score b")) == ["2 of 2", "100%"]

  tab.click("Skip the intros")
  no_better = "No better fit was found, so nothing has changed."
  expect not tab.is_visible(no_better)
  ask_for(tab, each("Fit fades only", "Suggest a fit"))
  expect tab.is_visible(no_better)
  expect fade_points(saved_plan(tab)) == ["0:00–2:00", "0:20–3:20", "0:00–4:00"]
}

test "with no songs or no workout, there are no intros to skip" {
  var idle = minute_runs()
  idle.workout = Workout { warm_up: 0, rounds: [], cool_down: 0 }
  expect open_with(each(six_minute_run([]), idle)).is_disabled("Skip the intros")
}

test "a skip that's refused for another tab's plan reports no skip, and works the next time" {
  tab = open_with(three_songs())
  tab.store(:local, "plan", json.encode(minute_runs()), is_heard: false)
  tab.click("Skip the intros")
  expect tab.count(css(".toast")) == 1 and saved_plan(tab) == minute_runs()
  expect tab.is_visible("Another tab changed your plan. Here it is, so please try again.")
  wait(1s)
  tab.click("Skip the intros")
  expect tab.is_visible("Skipped the intros of 2 songs.")
}

test "all three buttons can be read and pressed on a phone" {
  tab = open_with(minute_runs())
  tab.resize(360, 740)
  for button in ["Skip the intros", "Fit fades only", "Suggest a fit"] {
    box = tab.bounding_box(button)
    expect 0.0 <= box.x and box.x + box.width <= 360.0
    expect not tab.overflows_horizontally(button)
    ask_for(tab, button)
    expect not tab.overflows_horizontally(css("html"))
  }

  expect tab.is_visible("Skipped the intros of 2 songs.")
}

fn mix_length(tab: BrowserTab) -> Text { tab.texts(css(".mix-size"))[0].cut(',').0 }

test "a suggestion doesn't make her mix too long to save by playing an hour's song whole" {
  tab = open_with(nearly_there(last_length: 3600))
  expect mix_length(tab) == "35:30"
  ask_for(tab, each("Fit fades only", "Suggest a fit"))
  expect tab.texts(css(".score b")) == ["2 of 2", "100%"] and tab.count(css(".advice")) == 0

  // "Suggest a fit" may as well put the hour's song first.
  expect mix_length(tab) == if clip_titles(tab)[2] == "Song 3" { "75:00" } else { "35:30" }
  expect tab.is_enabled("Save the mix")
}

test "the song that brings her home still plays whole if the mix has room for it" {
  tab = open_with(nearly_there(last_length: 600))
  ask_for(tab, "Fit fades only")
  expect clip_times(tab) == ["5:00", "25:00", "10:00"] and mix_length(tab) == "40:00"
}

test "the song that brings her home ends at her door, if 75:00 could draw out her last walk" {
  (leeway, last_song, mix) =
    each((10, "0:00–44:50", "74:52, 792 MB"), (5, "0:00–45:00", "75:00, 794 MB"))
  var plan = nearly_there(last_length: 3600)
  plan.workout = Workout { warm_up: 300, rounds: [Round { run: 1500, walk: 0 }], cool_down: 2690 }
  plan.leeway = leeway
  plan.change_song(3, song => song.fade_out_at(2400))
  tab = open_with(plan)
  ask_for(tab, "Fit fades only")
  expect fade_points(saved_plan(tab)) == ["0:00–5:00", "0:00–25:00", last_song]
  expect tab.texts(css(".mix-size")) == [mix]
}

test "with sixty songs, the first press cues every switch and gives every run a lively song" {
  var plan = three_minute_run(List.filled_by(60, at => (210, Energy.all[at % 3])))
  plan.workout = Preset.first_steps.workout()
  tab = open_with(plan)
  ask_for(tab, "Suggest a fit")
  expect tab.texts(css(".score b")) == ["16 of 16", "100%"] and tab.count(css(".advice")) == 0
}
