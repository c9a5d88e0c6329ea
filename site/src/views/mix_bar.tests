import test_tabs { BrowserTab, becomes_true, css, role, wait }
import ../rules/card { Call }
import ../rules/helpers { fade_points, four_songs, half_minute_run, minute_runs }
import ../rules/plan { Plan }
import ../rules/presets { Preset }
import ../rules/song { Part }
import ../rules/tones
import ../rules/workout { Round, Workout }
import ./music { add_files, file_key, hum, saved_plan, wav_of }
import ./pages { enter, open_with }

with test_tabs

const rate = 44_100

// Each song starts at its own level, and climbs by 100 a second. So a sample tells which song it's
// from, how far in, and how loud. The right ear has the opposite of the left.
fn climbing(first: Int, seconds: Int, per_second: Int = rate, channels: Int = 2) -> List<u8> {
  wav_of(seconds * per_second, per_second, channels, (frame, channel) => {
    (first + 100 * frame / per_second) * (1 - 2 * channel)
  })
}

// Adds the files of A, B and C, which start at 4,000, 12,000 and 24,000.
fn open_with_files(plan: Plan, is_b_mono: Bool = false) -> BrowserTab {
  tab = open_with(plan)
  [a, b, c, ..] = plan.songs.map(song => song.length) else panic("there are three songs")
  add_files(tab, [
    ("A.wav", climbing(4000, a)),
    (
      "B.wav",
      if is_b_mono {
        climbing(12_000, b, per_second: 8000, channels: 1)
      } else {
        climbing(12_000, b)
      },
    ),
    ("C.wav", climbing(24_000, c)),
  ])
  tab
}

fn finish(tab: BrowserTab) -> List<u8> {
  expect becomes_true(2m, () => tab.count(role(:progressbar)) == 0)
  tab.downloads().last()?.body else panic("nothing was downloaded")
}

fn save(tab: BrowserTab) -> List<u8> {
  tab.click("Save the mix")
  finish(tab)
}

fn frames_in(mix: [u8]) -> Int { (mix.size - 44) / 4 }

fn sample(mix: [u8], frame: Int, ear: Int = 0) -> Int {
  Int(i16.wrap(mix.le16(44 + 4 * frame + 2 * ear) else panic("the mix is too short")))
}

// The music's level at this time, averaged over a twentieth of a second, in which a call cancels
// out.
fn level(mix: [u8], time: F64, ear: Int = 0) -> Int {
  middle = (time * F64(rate)).to_int() else panic("it's a time")
  var total = 0
  for frame in middle - 1102..=middle + 1102 { total += sample(mix, frame, ear: ear) }
  total / 2205
}

fn is_near(heard: Int, wanted: Int) -> Bool { (heard - wanted).abs() <= 3 }

// The seconds that have a tone in them. The music here never moves by much from frame to frame.
fn seconds_with_calls(mix: [u8]) -> List<Int> {
  var found = List<Int>()
  for second in 0..frames_in(mix) / rate {
    var jumps = 0
    for frame in second * rate + 1..(second + 1) * rate by 5 {
      if (sample(mix, frame) - sample(mix, frame - 1)).abs() > 300 { jumps += 1 }
    }

    if jumps > 100 { found.push(second) }
  }

  found
}

fn size_shown(tab: BrowserTab) -> List<Text> { tab.texts(css(".mix-size")) }

test "the mix has each song on the card at its time, with its fades, under the calls" {
  set_time_limit(3m)
  is_b_mono = each(false, true)
  tab = open_with_files(four_songs(), is_b_mono: is_b_mono)
  expect size_shown(tab) == ["1:20, 14 MB"]
  mix = save(tab)
  expect tab.downloads().map(file => file.name) == ["Run walk mix.wav"]
  expect frames_in(mix) == 3_528_000 and mix.le32(40) == 14_112_000
  expect seconds_with_calls(mix) == [0, 20, 35, 36, 37, 50, 70, 71]
  expect is_near(level(mix, 19.5), 5950) and is_near(level(mix, 19.5, ear: 1), -5950)
  expect is_near(level(mix, 21.5), 13_150 * 3 / 4)
  expect is_near(level(mix, 30.0), 14_000)
  expect is_near(level(mix, 30.0, ear: 1), if is_b_mono { 14_000 } else { -14_000 })
  expect is_near(level(mix, 49.0), 15_900 / 2)
  expect is_near(level(mix, 75.0), 26_500) and is_near(sample(mix, 3_527_999), 26_999)
}

test "no fade reaches into a kept part, but a call quietens it" {
  set_time_limit(3m)
  (until, at_the_end) = each((39, 15_950 / 2), (40, 15_950))
  var plan = four_songs()
  plan.change_song(2, song => song.keep(Part { from: 11, to: until }))
  mix = save(open_with_files(plan))
  expect is_near(level(mix, 21.5), 13_150) and is_near(level(mix, 48.5), 15_850)
  expect is_near(level(mix, 49.5), at_the_end)
  expect is_near(level(mix, 36.0), 14_600 / 4)
}

test "the calls in the mix follow the nudged intervals" {
  set_time_limit(3m)
  var plan = half_minute_run(lengths: [24, 27, 40])
  plan.leeway = 10
  mix = save(open_with_files(plan))
  expect seconds_with_calls(mix) == [0, 24, 36, 37, 38, 51, 71, 72] and frames_in(mix) == 91 * rate
}

test "with no songs the mix is the calls, each on its second, and silence between them" {
  set_time_limit(3m)
  var plan = half_minute_run()
  plan.workout = Workout { warm_up: 0, rounds: [Round { run: 20, walk: 32 }], cool_down: 0 }
  mix = save(open_with(plan))
  var wanted = List.filled(54 * rate, 0)
  for (call, start, seconds) in [(Call.run, 0, 1), (:walk, 20, 1), (:turn, 20, 3), (:home, 52, 2)] {
    for frame in 0..seconds * rate { wanted[start * rate + frame] += tones.sample(call, frame) }
  }

  expect frames_in(mix) == wanted.size
  for ear in 0..2 {
    is_right = List.filled_by(wanted.size, frame => sample(mix, frame, ear: ear)) == wanted
    expect is_right
  }
}

test "a song with no file is silence, and doesn't get the file of the song that it replaced" {
  set_time_limit(3m)
  var plan = four_songs()
  plan.remove_song(4)
  tab = open_with_files(plan)
  first = save(tab)
  tab.click("Remove C")
  tab.type("New song's title", "E")
  enter(tab, "New song's length", "0:30")
  expect tab.texts(css(".song:has(.no-file) .title")) == ["E"]
  tab.click("Save the mix")
  expect tab.has_text(role(:dialog), "The mix will have silence in place of “E”.")
  tab.click("Save it anyway")
  second = finish(tab)
  expect frames_in(second) == 80 * rate
  expect seconds_with_calls(second) == [0, 20, 35, 36, 37, 50, 70, 71]
  for (from, to) in [(51, 70), (72, 80)] {
    expect second[44 + 4 * from * rate..44 + 4 * to * rate].all(byte => byte == 0)
  }

  tab.click("Undo")
  tab.click("Undo")
  tab.click(css(".song .title", text: "C"))
  enter(tab, "Title", "A")
  tab.reload()
  is_same = save(tab) == first
  expect is_same
}

test "she's told of each song on the card that has no file, but not of a spare" {
  tab = open_with(half_minute_run(lengths: [20, 30, 30, 30]))
  add_files(tab, [("B.wav", hum(300))])
  expect tab.texts(css(".song:has(.no-file) .title")) == ["A", "C", "D"]
  tab.click("Save the mix")
  expect becomes_true(10s, () => tab.is_visible("2 songs have no file"))
  expect tab.is_visible(
    "The mix will have silence in place of “A”, “C”. You'll still hear every call."
  )
}

test "a mix that's canceled midway isn't downloaded, and an edit doesn't change one that has begun" {
  set_time_limit(3m)
  var plan = half_minute_run()
  plan.workout = Preset.first_steps.workout()
  tab = open_with(plan)
  expect size_shown(tab) == ["28:02, 297 MB"]
  tab.click("Save the mix")
  wait(1s)
  enter(tab, "Warm-up walk", "0:10")
  expect size_shown(tab) == ["28:02, 297 MB"] and tab.has_text(css(".saving"), " of 28:02")
  expect not tab.has_text(css(".saving"), "0:00 of")
  tab.click("Cancel")
  wait(1m)
  expect tab.downloads().is_empty() and tab.is_focused("Save the mix")
  expect size_shown(tab) == ["23:12, 246 MB"]
}

test "the download is of the plan as it was when she pressed" {
  set_time_limit(3m)
  tab = open_with_files(four_songs())
  tab.click("Save the mix")
  wait(100ms)
  enter(tab, "Warm-up walk", "0:10")
  tab.click("Remove all")
  expect tab.downloads().is_empty()
  mix = finish(tab)
  expect seconds_with_calls(mix) == [0, 20, 35, 36, 37, 50, 70, 71]
  expect is_near(level(mix, 75.0), 26_500)
}

test "an empty workout, or a mix over 75:00, is refused with the reason" {
  var plan = half_minute_run()
  plan.workout = Workout { warm_up: 0, rounds: [Round { run: 4498, walk: 0 }], cool_down: 0 }
  tab = open_with(plan)
  expect size_shown(tab) == ["75:00, 794 MB"] and tab.is_enabled("Save the mix")
  enter(tab, "Run in round 1", "74:59")
  expect size_shown(tab) == ["This mix would be 75:01, and the most is 75:00."]
  expect tab.is_disabled("Save the mix")
  tab.click("Remove round 1")
  expect size_shown(tab) == ["Your workout is empty. Add a round to get a mix."]
  expect tab.is_disabled("Save the mix")
}

test "each call has a button that plays it" {
  tab = open_with(half_minute_run())
  for label in ["Run", "Walk", "Turn", "Home"] { tab.click("Hear the {label} call") }
  wait(3s)
  expect tab.count(css(".toast")) == 0 and tab.downloads().is_empty()
}

// She walks for 0:08, to one song.
fn open_with_one_file(bytes: [u8], name: Str = "A.wav") -> BrowserTab {
  var plan = half_minute_run()
  plan.workout = Workout { warm_up: 8, rounds: [], cool_down: 0 }
  tab = open_with(plan)
  add_files(tab, [(name, bytes)])
  tab
}

test "she's told of a file that the browser has lost, and may go back" {
  tab = open_with_one_file(hum(100))
  tab.store_file(file_key(tab, 0), none)
  tab.click("Save the mix")
  expect tab.has_text(role(:dialog), "1 song has no file")
  tab.click("Go back")
  wait(10s)
  expect tab.downloads().is_empty() and tab.count(role(:progressbar)) == 0
}

test "a file that can no longer be read stops the mix, and then counts as lost" {
  tab = open_with_one_file(hum(100))
  tab.store_file(file_key(tab, 0), "damaged".bytes)
  tab.click("Save the mix")
  expect becomes_true(10s, () => tab.has_text(css(".toast"), "“A” can no longer be read."))
  expect tab.downloads().is_empty() and tab.is_visible("No file")
  tab.click("Save the mix")
  tab.click("Save it anyway")
  mix = finish(tab)
  expect seconds_with_calls(mix) == [0, 4, 5, 6, 8, 9] and level(mix, 2.0) == 0
}

test "a stored file that's shorter than its song moves no call" {
  tab = open_with_one_file(hum(100))
  tab.store_file(file_key(tab, 0), hum(25))
  mix = save(tab)
  expect seconds_with_calls(mix) == [0, 4, 5, 6, 8, 9] and frames_in(mix) == 10 * rate
  expect is_near(level(mix, 2.0), 1000) and level(mix, 3.5) == 0
}

test "the center channel of a surround file, which has the singing, is in both ears" {
  mix = save(open_with_one_file(wav_of(80_000, 8000, 6, (_, channel) => if channel == 2 {
    1000
  } else {
    0
  })))

  expect is_near(level(mix, 2.0), 707) and is_near(level(mix, 2.0, ear: 1), 707)
}

test "files and the mix fit a phone, with long names" {
  long = "Supercalifragilistic".repeat(6)
  tab = open_with_one_file(hum(100), name: "{long}.wav")
  add_files(tab, [("{long}.txt", "notes".bytes)])
  tab.store_file(file_key(tab, 0), none)
  tab.click(css(".song .title"))
  tab.resize(320, 740)
  tab.click("Save the mix")
  expect not tab.overflows_horizontally(css("html, dialog, .saving, .refused"))
}

test "the mix is finished while she's in another tab" {
  tab = open_with_one_file(hum(100))
  tab.click("Save the mix")
  tab.hide()
  expect becomes_true(1m, () => tab.downloads().size == 1)
}

test "the mix plays a song from after its skipped intro, and lasts as long as it did" {
  set_time_limit(3m)
  tab = open_with(minute_runs())
  file = climbing(4000, 180, per_second: 3000, channels: 1)
  add_files(tab, ["A", "B", "C", "E", "F"].map(title => ("{title}.wav", copy file)))
  expect size_shown(tab) == ["7:00, 74 MB"]
  tab.click("Skip the intros")
  expect fade_points(saved_plan(tab))
    == ["0:00–1:00", "0:20–1:20", "0:00–1:00", "0:20–1:20", "0:00–3:00", "0:00–1:00"]
  tab.click("Save the mix")
  expect tab.has_text(role(:dialog), "The mix will have silence in place of “D”.")
  tab.click("Save it anyway")
  mix = finish(tab)
  expect frames_in(mix) == 420 * rate

  // B fades in from 1:00 to 1:02, and the call to run quietens the first of those seconds.
  expect is_near(level(mix, 60.75), 6075 * 3 / 8 / 4)
  expect is_near(level(mix, 61.5), 6150 * 3 / 4) and is_near(level(mix, 62.1), 6210)
  expect is_near(level(mix, 90.0), 9000)
}
