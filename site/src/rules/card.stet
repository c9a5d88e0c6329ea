// The words on the pocket card.
import ./clock
import ./outing { Outing }
import ./song { Song }

pub table Call | label: Str {
  walk         | "Walk"
  run          | "Run"
  turn         | "Turn"
  home         | "Home"
}

// A moment at which there's something to do, or a song starts, or both.
pub data Cue { second: Int, call: Call? = none, song: Song? = none }

pub fn cues(outing: Outing) -> List<Cue> {
  var by_second = Map<Int, Cue>()
  for leg in outing.legs() {
    by_second[leg.start] = Cue {
      second: leg.start,
      call: if leg.gait == :run { :run } else { :walk },
    }
  }

  for play in outing.heard() {
    by_second.get_or_insert(play.start, Cue { second: play.start }).song = play.song
  }

  // The turn has a line to itself, even if it falls on a switch.
  var found = by_second.values()
  found.push(Cue { second: outing.turn, call: :turn })
  found.push(Cue { second: outing.duration(), call: :home })
  found.sorted_by(cue => cue.second)
}

// The card's headline, in three parts, of which the second is the largest.
pub fn headline(outing: Outing) -> (Text, Text, Text) {
  watch = clock.show(outing.turn)
  play = outing.play_at(outing.turn)
    else return ("Turn around at", watch, "No song is playing then, so go by your watch.")

  into = outing.turn - play.start
  when = if into == 0 { "Just as" } else { "{clock.show(into)} after" }
  ("Turn around during", play.song.title, "{when} it comes on, at {watch} on your watch.")
}

pub fn as_text(outing: Outing) -> Text {
  (lead, name, detail) = headline(outing)
  var text = "{lead} {name}\n{detail}\n"
  for cue in cues(outing) {
    text.add("\n{clock.show(cue.second)}")
    if cue.call is some(call) { text.add(" {call.label.upper_ascii()}") }
    if cue.song is some(song) { text.add(" {song.title} ({song.played.show()})") }
  }

  text
}
