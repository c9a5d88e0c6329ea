// The "Suggest a fit" and "Fit fades only" buttons.
import test_tabs { BrowserTab, becomes_true, css }
import ../rules/helpers {
  fade_points, half_minute_run, nearly_there, six_minute_run, three_minute_run,
}
import ../rules/presets { Preset }
import ../rules/song { Energy }
import ../rules/workout { Round, Workout }
import ./music { add_files, file_key, hum, saved_plan }
import ./pages { ask_for, clip_times, clip_titles, open_with, spares, three_songs }

with test_tabs

test "a suggestion fits the songs, and a second one finds nothing to do" {
  tab = open_with(three_songs())

  // The lively song covers 280 of the run's 360 seconds.
  expect tab.texts(css(".score b")) == ["0 of 2", "77%"]
  ask_for(tab, "Suggest a fit")
  expect tab.texts(css(".score b")) == ["2 of 2", "100%"]
  ask_for(tab, "Suggest a fit")
  expect tab.is_visible("No better fit was found, so nothing has changed.")
  expect clip_times(tab) == ["2:00", "6:00", "6:40"]
}

test "fitting only the fades keeps her order" {
  tab = open_with(six_minute_run([(400, :lively), (200, :calm), (400, :calm)]))
  ask_for(tab, "Fit fades only")
  expect clip_titles(tab) == ["Song 1", "Song 2", "Song 3"]
  ask_for(tab, "Suggest a fit")
  expect clip_titles(tab) == ["Song 2", "Song 1", "Song 3"]
}

test "with no songs, there's nothing to suggest" {
  expect open_with(six_minute_run([])).is_disabled("Suggest a fit")
}

test "with sixty songs, the first press cues every switch and gives every run a lively song" {
  var plan = three_minute_run(List.filled_by(60, at => (210, Energy.all[at % 3])))
  plan.workout = Preset.first_steps.workout()
  tab = open_with(plan)
  ask_for(tab, "Suggest a fit")
  expect tab.texts(css(".score b")) == ["16 of 16", "100%"] and tab.count(css(".advice")) == 0
}

// No suggestion adds silence.

test "songs that just last the trip still play whole after a suggestion" {
  tab = open_with(three_minute_run([(240, :calm), (180, :lively)]))
  ask_for(tab, each("Suggest a fit", "Fit fades only"))
  expect clip_times(tab).sorted() == ["3:00", "4:00"]
  expect tab.texts(css(".advice"))
    == ["You have 3 intervals and 2 songs. Add more to cue every switch."]
}

test "music that stops early stops no earlier after a suggestion" {
  var plan = three_minute_run([(240, :calm), (210, :lively)])
  plan.workout.cool_down = 180
  tab = open_with(plan)
  advice = "The music stops 0:30 before you're home. Add a song, or trim less."
  expect tab.is_visible(advice)
  ask_for(tab, each("Suggest a fit", "Fit fades only"))
  expect tab.is_visible(advice)
}

test "a suggestion finds the best fit that lasts, when trimming to each switch wouldn't" {
  var plan = three_minute_run([(240, :lively), (180, :calm), (180, :calm)])
  plan.workout = Workout { warm_up: 180, rounds: [Round { run: 120, walk: 0 }], cool_down: 240 }
  tab = open_with(plan)
  expect tab.texts(css(".score b")) == ["0 of 2", "50%"]
  ask_for(tab, "Suggest a fit")
  expect tab.texts(css(".score b"))[1] == "100%" and tab.count(css(".advice")) == 0
}

// Nor does it add any to her mix.

// She walks 0:20, runs 0:30 and walks 0:20. Only the songs named in `with_files` get their files.
fn open_with_songs(songs: [(Text, Int, Energy)], with_files: Str) -> BrowserTab {
  var plan = half_minute_run()
  for (title, length, energy) in songs { plan.add_song(title, length, energy) }
  tab = open_with(plan)
  filed = songs.filter(((title, _, _)) => with_files.contains(title))
  for (title, length, _) in filed { add_files(tab, [("{title}.wav", hum(10 * length))]) }
  tab
}

const a: (Text, Int, Energy) = ("A", 50, :steady)
const b: (Text, Int, Energy) = ("B", 40, :calm)
const c: (Text, Int, Energy) = ("C", 30, :lively)

// The seconds before 1:10 in which the saved plan has no song with a file.
fn silence_in_mix(tab: BrowserTab) -> Int {
  has_file = saved_plan(tab).songs
    .flat_map(song => List.filled(song.played.seconds(), song.file is not none))
  70 - has_file[..min(70, has_file.size)].count(it => it)
}

test "a spare that has no file, or whose file is lost, isn't put into her mix" {
  set_time_limit(3m)
  is_lost = each(false, true)
  tab = open_with_songs([a, b, c], if is_lost { "ABC" } else { "AB" })
  if is_lost { tab.store_file(file_key(tab, 2), none) }
  expect becomes_true(10s, () => tab.is_visible("No file"))
  ask_for(tab, "Suggest a fit")
  expect spares(tab) == ["C"]

  tab.click("Save the mix")
  expect becomes_true(2m, () => tab.downloads().size == 1)
  mix = tab.downloads()[0].body
  for second in 0..70 { expect mix.le16(44 + 4 * (second * 44_100 + 22_050)) != 0 }
}

test "fitting only the fades doesn't trim her files to reach a song that has none" {
  tab = open_with_songs([a, ("B", 40, :lively), ("C", 30, :calm)], "AB")
  ask_for(tab, "Fit fades only")
  expect spares(tab) == ["C"]
}

test "a first song that has no file becomes a spare, unless her order has to stay" {
  tab = open_with_songs([c, a, b], "AB")
  expect silence_in_mix(tab) == 30
  if each(false, true) {
    ask_for(tab, "Suggest a fit")
    expect spares(tab) == ["C"] and silence_in_mix(tab) == 0
  } else {
    ask_for(tab, "Fit fades only")
    expect clip_titles(tab)[0] == "C" and silence_in_mix(tab) <= 30
  }
}

test "a file that can't last the trip plays whole before she's home" {
  tab = open_with_songs([c, a], "A")
  ask_for(tab, "Suggest a fit")
  expect saved_plan(tab).song(2)?.played.seconds() == 50 and silence_in_mix(tab) == 20
}

test "if every song has its file, or none does, the lively one goes under the run" {
  tab = open_with_songs([a, b, c], each("ABC", ""))
  ask_for(tab, "Suggest a fit")
  expect clip_titles(tab)[1] == "C" and clip_times(tab)[..2] == ["0:20", "0:30"]
  expect tab.texts(css(".score b")) == ["2 of 2", "100%"]
}

// A mix that she could save can still be saved.

fn mix_length(tab: BrowserTab) -> Text { tab.texts(css(".mix-size"))[0].cut(',').0 }

test "a suggestion doesn't make her mix too long to save by playing an hour's song whole" {
  tab = open_with(nearly_there(last_length: 3600))
  expect mix_length(tab) == "35:30"
  ask_for(tab, each("Fit fades only", "Suggest a fit"))
  expect tab.texts(css(".score b")) == ["2 of 2", "100%"] and tab.count(css(".advice")) == 0

  // "Suggest a fit" may as well put the hour's song first.
  expect mix_length(tab) == if clip_titles(tab)[2] == "Song 3" { "75:00" } else { "35:30" }
  expect tab.is_enabled("Save the mix")
}

test "the song that brings her home still plays whole if the mix has room for it" {
  tab = open_with(nearly_there(last_length: 600))
  ask_for(tab, "Fit fades only")
  expect clip_times(tab) == ["5:00", "25:00", "10:00"] and mix_length(tab) == "40:00"
}

test "the song that brings her home ends at her door, if 75:00 could draw out her last walk" {
  (leeway, last_song, mix) =
    each((10, "0:00–44:50", "74:52, 792 MB"), (5, "0:00–45:00", "75:00, 794 MB"))
  var plan = nearly_there(last_length: 3600)
  plan.workout = Workout { warm_up: 300, rounds: [Round { run: 1500, walk: 0 }], cool_down: 2690 }
  plan.leeway = leeway
  plan.change_song(3, song => song.fade_out_at(2400))
  tab = open_with(plan)
  ask_for(tab, "Fit fades only")
  expect fade_points(saved_plan(tab)) == ["0:00–5:00", "0:00–25:00", last_song]
  expect tab.texts(css(".mix-size")) == [mix]
}
