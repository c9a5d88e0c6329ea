// Follows the copied card as a runner would, a second at a time, and holds it to what she entered.
// This covers the joins between the proved parts, and the figures that no claim describes.
import json
import ./card
import ./fit
import ./helpers { six_minute_run }
import ./nudge { Leeway }
import ./outing { Outing }
import ./plan { Plan }
import ./route { Paces }
import ./scale { Scale }
import ./song { Energy, Part }
import ./workout { Gait, Interval, Round, Workout }

// Times are short, so that switches, song changes and the turn often meet.
type UpTo40 = Int where 0 <= it <= 40
type Few = Int where 1 <= it <= 3
type Rounds = List<(UpTo40, UpTo40, Few)> where 1 <= it.size <= 3
type Tunes = List<Tune> where it.size <= 12

data Tune { intro: UpTo40, middle: UpTo40, outro: UpTo40, energy: Energy }

data Entries {
  warm_up: UpTo40,
  rounds: Rounds,
  cool_down: UpTo40,
  paces: Paces,
  leeway: Leeway,
  tunes: Tunes,
}

// Each song is trimmed as far as it will go, which is to its kept middle.
fn Entries.plan(self) -> Plan {
  rounds = @rounds.map(((run, walk, repeats)) => Round { run: run + 10, walk, repeats })
  entered = Workout { warm_up: @warm_up, rounds, cool_down: @cool_down }
  var made = Plan(entered, @paces, @leeway)
  for at, tune in @tunes {
    kept = Part { from: tune.intro, to: tune.intro + tune.middle + 10 }
    made.add_song("Song{at}", kept.to + tune.outro, tune.energy)
    made.change_song(made.songs[at].id, it => {
      it.keep(kept)
      it.fade_in_at(999)
      it.fade_out_at(0)
    })
  }

  made
}

fn Entries.intervals(self) -> List<Interval> {
  var gaits = List.filled(@warm_up, Gait.walk)
  for (run, walk, repeats) in @rounds {
    for _ in 0..repeats {
      gaits += List.filled(run + 10, Gait.run) + List.filled(walk, Gait.walk)
    }
  }

  joined(gaits + List.filled(@cool_down, Gait.walk))
}

// The place in the playlist of the song that's playing, for each second of the music.
fn Entries.music(self) -> List<Int> {
  var places = List<Int>()
  for at, tune in @tunes { places.grow_by(tune.middle + 10, at) }
  places
}

fn joined(gaits: [Gait]) -> List<Interval> {
  gaits.chunks_by(gait => gait).map(same => Interval { gait: same[0], seconds: same.size })
}

// What the card tells her. A song has its start, its title and its fade points.
data Reading {
  gaits: List<Gait> = [],
  turns: List<Int> = [],
  songs: List<(Int, Text, Int, Int)> = [],
}

fn read_time(text: Str) -> Int {
  [minutes, seconds] =
    text.split(':').list().filter_map(part => part.to_int()) else panic("not a time")
  minutes * 60 + seconds
}

// She turns the first time that she hears the song, unless the card says "the 2nd time" or the
// like.
fn read_which_time(detail: Str) -> Int {
  rest = detail.cut_text(" on the ").1 else return 1
  word = rest.cut(' ').0
  word[..word.size - 2].to_int() else panic("not an ordinal")
}

fn read_card(text: Str) -> Reading {
  var reading = Reading {}, gait: Gait? = none
  for line in text.lines()[3..] {
    words = line.words().list()
    second = read_time(words[0])
    while reading.gaits.size < second { reading.gaits.push(gait else panic("she isn't out")) }
    match words[1] {
      "RUN" => gait = :run
      "WALK" => gait = :walk
      "HOME" => gait = none
      "TURN" => reading.turns.push(second)
      else => {}
    }

    if line.strip_suffix(")")?.cut('(').1 is some(fades)
        and fades.cut_text("–") is (from, some(to)) {
      reading.songs.push((second, words[words.size - 2], read_time(from), read_time(to)))
    }
  }

  reading
}

test "by the card, no run is longer than she entered, and no walk is shorter" (entries: Entries) {
  done = joined(read_card(card.as_text(Outing(entries.plan()))).gaits)
  entered = entries.intervals()
  expect done.map(it => it.gait) == entered.map(it => it.gait)
  for at, wanted in entered {
    gained = done[at].seconds - wanted.seconds
    eased = if wanted.gait == :run { -gained } else { gained }
    expect 0 <= eased <= entries.leeway
  }
}

test "by the card, each interval ends on the nearest song change in reach" (entries: Entries) {
  done = joined(read_card(card.as_text(Outing(entries.plan()))).gaits)
  music = entries.music()
  var start = 0
  for at, wanted in entries.intervals() {
    step = if wanted.gait == :run { -1 } else { 1 }
    lengths = List
      .filled_by(entries.leeway + 1, eased => wanted.seconds + step * eased)
      .filter(length => 4 * length >= 3 * wanted.seconds and start + length < music.size)
    cued = lengths.first_where(length => music.get(start + length - 1) != music.get(start + length))
    expect done[at].seconds == (cued else wanted.seconds)
    start += done[at].seconds
  }
}

test "by the card, she turns once, at the second that's nearest to halfway" (entries: Entries) {
  outing = Outing(entries.plan())
  reading = read_card(card.as_text(outing))
  var gone = 0.0, marks: List<F64> = [0.0]
  for gait in reading.gaits {
    gone += 1.0 / F64(if gait == :run { entries.paces.run } else { entries.paces.walk })
    marks.push(gone)
  }

  expect reading.turns.size == 1
  miss = (marks[reading.turns[0]] - gone / 2.0).abs()
  expect marks.all(mark => miss <= (mark - gone / 2.0).abs() + 1e-9)
  for second, mark in marks {
    expect (outing.progress_at(second) - mark / gone).abs() < 1e-9
  }
}

test "the card's fades spare each kept part, and it names the song at the turn" (entries: Entries) {
  text = card.as_text(Outing(entries.plan()))
  (reading, music) = (read_card(text), entries.music())
  var heard = List<(Int, Text, Int, Int)>()
  for at, tune in entries.tunes {
    if music.find(at) is some(start) and start < reading.gaits.size {
      heard.push((start, "Song{at}", tune.intro, tune.intro + tune.middle + 10))
    }
  }

  expect reading.songs == heard
  match music.get(reading.turns[0]) {
    some(at) => expect text.starts_with("Turn around during Song{at}\n")
    none => expect text.starts_with("Turn around at ")
  }
}

test "by ear alone, the headline has her turn at the right second" (entries: Entries, titles: Few) {
  var plan = entries.plan()
  for at in 0..plan.songs.size {
    plan.change_song(at + 1, song => song.title = "Song{at % titles}")
  }

  text = card.as_text(Outing(plan))
  title = text.lines()[0].strip_prefix("Turn around during ") else return
  (reading, detail) = (read_card(text), text.lines()[1])
  heard = reading.songs.filter(song => song.1 == title)
  into = if detail.starts_with("Just as") { 0 } else { read_time(detail.cut(' ').0) }
  expect heard[read_which_time(detail) - 1].0 + into == reading.turns[0]
}

test "the scores, the readout and the timeline agree with the card" (entries: Entries) {
  outing = Outing(entries.plan())
  reading = read_card(card.as_text(outing))
  (gaits, music) = (reading.gaits, entries.music())
  var counted = fit.Fit {}
  for second, gait in gaits {
    place = music.get(second)
    expect outing.leg_at(second)?.gait == gait
    expect outing.title_at(second) == (place.map(at => "Song{at}") else "No music")
    if place is none { counted.silence += 1 }
    if gait == :run { counted.running += 1 }
    if gait == :run and place is some(at) and entries.tunes[at].energy == :lively {
      counted.lively_running += 1
    }

    if second > 0 and gait != gaits[second - 1] {
      is_cued = reading.songs.any(song => song.0 == second)
      expect outing.is_cued(second) == is_cued
      counted.switches += 1
      if is_cued { counted.cued += 1 }
    }
  }

  expect fit.Fit { ..fit.of(entries.plan()), cost: 0 } == counted
  expect gaits.size < Scale(outing.entered, entries.leeway).seconds
}

test "the timeline reaches home when every walk takes all of its leeway" {
  outing = Outing(six_minute_run([(150, :calm), (750, :calm), (100, :calm)], leeway: 30))
  expect outing.legs().map(leg => leg.nudge) == [30, 0, 30]
  expect outing.duration() < Scale(outing.entered, 30).seconds
}

test "a plan reads back as it was saved" (entries: Entries) {
  expect json.try_decode<Plan>(json.encode(entries.plan())) == entries.plan()
}
