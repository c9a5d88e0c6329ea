// The words on the pocket card.
import messages
import unicode
import ./clock
import ./outing { Leg, Outing, Play, is_playing, is_song_change }
import ./song { Song }

pub table Call | label: Str {
  walk         | "Walk"
  run          | "Run"
  turn         | "Turn"
  home         | "Home"
}

// A moment at which there's something to do, or a song starts, or both.
pub data Cue { second: Int, call: Call? = none, song: Song? = none }

spec fn starts_leg(cue: Cue, leg: Leg) -> Bool {
  cue.second == leg.start and if leg.gait == :run { cue.call == :run } else { cue.call == :walk }
}

spec fn starts_song(cue: Cue, play: Play) -> Bool {
  cue.second == play.start and cue.song == play.song
}

pub fn cues(outing: Outing) -> List<Cue> {
  spec legs = outing.legs()
  spec heard = outing.heard()
  claim every at in 1..result.size { result[at - 1].second <= result[at].second }

  // She's told to run or walk as each leg starts, and at no other time.
  claim every leg in legs {
    any cue in result { starts_leg(cue, leg) }
  }

  claim every cue in result {
    if cue.call == :run or cue.call == :walk {
      any leg in legs { starts_leg(cue, leg) }
    }
  }

  // Each song that she'll hear is listed as it starts, with its fade points, and no other is.
  claim every play in heard {
    any cue in result { starts_song(cue, play) }
  }

  claim every cue in result {
    if cue.song is not none {
      any play in heard { starts_song(cue, play) }
    }
  }

  // A switch's line names a song if there's a song change, and otherwise she goes by her watch.
  claim every cue in result {
    if cue.second > 0 and (cue.call == :run or cue.call == :walk) {
      (cue.song is not none) == is_song_change(outing.plays, cue.second)
    }
  }

  // She's told to turn at the turn, and that she's home at the end, and at no other time.
  claim any cue in result { cue.call == :turn }
  claim any cue in result { cue.call == :home }
  claim every cue in result {
    if cue.call == :turn { cue.second == outing.turn }
  }

  claim every cue in result {
    if cue.call == :home { cue.second == outing.duration() }
  }

  by_second = starts_by_second(outing.legs(), outing.heard())

  // The turn has a line to itself, even if it falls on a switch.
  var found = by_second.values()
  found.push(Cue { second: outing.turn, call: :turn })
  found.push(Cue { second: outing.duration(), call: :home })
  found.sort_by(cue => cue.second)
  prove every leg in legs {
    by_second.get(leg.start) is some(cue) and starts_leg(cue, leg) and found.has(cue)
  }

  prove every play in heard {
    by_second.get(play.start) is some(cue) and starts_song(cue, play) and found.has(cue)
  }

  prove every cue in found {
    if cue.call == :run or cue.call == :walk {
      cue.second < outing.duration() and by_second.get(cue.second) == cue
    }
  }

  found
}

// A leg and a song that start together share a cue.
fn starts_by_second(legs: [Leg], plays: [Play]) -> Map<Int, Cue> {
  proved require every at, leg in legs {
    every earlier in 0..at { legs[earlier].start < leg.start }
  }

  proved require every at, play in plays {
    every earlier in 0..at { plays[earlier].start < play.start }
  }

  claim lists_legs(result, legs) and lists_songs(result, plays)
  claim every second, cue in result { cue.second == second }

  var by_second = Map<Int, Cue>()
  for at, leg in legs {
    invariant lists_legs(by_second, legs[..at])
    invariant every second, cue in by_second { cue.second == second and cue.song is none }

    by_second[leg.start] = Cue {
      second: leg.start,
      call: if leg.gait == :run { :run } else { :walk },
    }
  }

  for at, play in plays {
    invariant lists_legs(by_second, legs)
    invariant lists_songs(by_second, plays[..at])
    invariant every second, cue in by_second { cue.second == second }

    by_second.get_or_insert(play.start, Cue { second: play.start }).song = play.song
  }

  by_second
}

spec fn lists_legs(by_second: Map<Int, Cue>, legs: [Leg]) -> Bool {
  has_all = every leg in legs {
    by_second.get(leg.start) is some(cue) and starts_leg(cue, leg)
  }

  has_all and every _, cue in by_second {
    cue.call is none or any leg in legs { starts_leg(cue, leg) }
  }
}

spec fn lists_songs(by_second: Map<Int, Cue>, plays: [Play]) -> Bool {
  has_all = every play in plays {
    by_second.get(play.start) is some(cue) and starts_song(cue, play)
  }

  has_all and every _, cue in by_second {
    cue.song is none or any play in plays { starts_song(cue, play) }
  }
}

// The card's headline, in three parts, of which the second is the largest.
pub fn headline(outing: Outing) -> (Text, Text, Text) {
  // It names the song that's playing at the turn, and says how far into it the turn comes.
  claim every play in outing.plays {
    if is_playing(play, outing.turn) {
      result.1 == play.song.title
        and result.2.ends_with(" at {clock.show(outing.turn)} on your watch.")
        and if play.start < outing.turn {
          result.2.starts_with("{clock.show(outing.turn - play.start)} after")
        }
    }
  }

  // If the music has run out, it gives the time instead.
  claim if every play in outing.plays { not is_playing(play, outing.turn) } {
    result.1 == clock.show(outing.turn)
  }

  watch = clock.show(outing.turn)
  play = outing.play_at(outing.turn)
    else return ("Turn around at", watch, "No song is playing then, so go by your watch.")

  into = outing.turn - play.start
  when = if into == 0 { "Just as" } else { "{clock.show(into)} after" }
  which = which_time(outing, play)
  ("Turn around during", play.song.title, "{when} it comes on{which}, at {watch} on your watch.")
}

// Gives " the 2nd time" or the like for a song that she has heard before, and otherwise nothing.
fn which_time(outing: Outing, play: Play) -> Text {
  name = unicode.name_key(play.song.title)
  times =
    outing.plays.count(it => it.start <= play.start and unicode.name_key(it.song.title) == name)
  if times == 1 { return "" }
  " the {times}{ordinal_ending(messages.english_plural_form(times, true))} time"
}

table ordinal_ending(form: Str) -> Str {
  "one" => "st"
  "two" => "nd"
  "few" => "rd"
  else  => "th"
}

pub fn as_text(outing: Outing) -> Text {
  (lead, name, detail) = headline(outing)
  var text = "{lead} {name}\n{detail}\n"
  for cue in cues(outing) {
    text.add("\n{clock.show(cue.second)}")
    if cue.call is some(call) { text.add(" {call.label.upper_ascii()}") }
    if cue.song is some(song) { text.add(" {song.title} ({song.played.show()})") }
  }

  text
}
