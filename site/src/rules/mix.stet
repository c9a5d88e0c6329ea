// What she hears in each second of the mix. It follows from the card alone, and from nothing that's
// in her files.
import ./card { Call }
import ./outing { Outing, Play, is_playing }
import ./song { FileKey, Halves, Song }
import ./tones

pub const longest_mix = 4500

// Any later, and the Home call wouldn't fit in the mix.
pub const latest_home = longest_mix - tones.of(:home).seconds

pub type Mix {
  pub readonly outing: Outing,
  pub readonly calls: List<Called>,
  pub readonly seconds: Int,
}

pub data Called { second: Int, call: Call }

// One second of the mix.
pub data Second { music: Music?, calls: List<Sounding>, follows_call: Bool, precedes_call: Bool }

// One second of a song's file, whose volume goes evenly from the first figure to the last.
pub data Music { file: FileKey?, second: Int, first_volume: Halves, last_volume: Halves }

// A call that began this many seconds ago.
pub data Sounding { call: Call, into: Int }

fn Called.end(self) -> Int { @second + tones.of(@call).seconds }

pub fn Mix.new(outing: Outing) -> Mix {
  spec cues = card.cues(outing)
  claim result.outing == outing

  // Each call on the card is made at its second, and no other is.
  claim every cue in cues {
    if cue.call is some(call) { result.calls.has(Called { second: cue.second, call }) }
  }

  claim every called in result.calls {
    any cue in cues { cue.second == called.second and cue.call == called.call }
  }

  claim result.calls.size == cues.count(cue => cue.call is not none)

  // It ends when the music and the calls have both finished, and no later.
  claim every play in outing.heard() { play.end <= result.seconds }
  claim every called in result.calls { called.end() <= result.seconds }
  claim outing.heard().any(play => play.end == result.seconds)
    or result.calls.any(called => called.end() == result.seconds)

  claim every called in result.calls { called.end() <= outing.duration() + 3 }

  var calls = List<Called>()
  for cue in card.cues(outing) {
    if cue.call is some(call) { calls.push(Called { second: cue.second, call }) }
  }

  calls_end = calls.map(called => called.end()).max() else panic("every card calls her home")
  music_end = outing.heard().map(play => play.end).max() else 0
  Mix { outing, calls, seconds: max(calls_end, music_end) }
}

pub type MixRefusal = no_workout | too_long_to_save

pub fn Mix.refusal(self) -> MixRefusal? {
  if @outing.entered.is_empty() { return :no_workout }
  if @seconds > longest_mix { :too_long_to_save } else { none }
}

// The songs on the card, which leaves out the spares.
pub fn Mix.songs(self) -> List<Song> { @outing.heard().map(play => play.song) }

pub fn Mix.at(self, second: Int) -> Second {
  claim result.music == @music_at(second) and result.calls == @calls_at(second)
  claim result.follows_call == not @calls_at(second - 1).is_empty()
  claim result.precedes_call == not @calls_at(second + 1).is_empty()

  Second {
    music: @music_at(second),
    calls: @calls_at(second),
    follows_call: not @calls_at(second - 1).is_empty(),
    precedes_call: not @calls_at(second + 1).is_empty(),
  }
}

fn Mix.calls_at(self, second: Int) -> List<Sounding> {
  // Each call sounds from its own second for as long as it lasts, whatever else is sounding.
  claim every called in @calls {
    if called.second <= second < called.end() {
      result.has(Sounding { call: called.call, into: second - called.second })
    }
  }

  claim every sounding in result {
    0 <= sounding.into < tones.of(sounding.call).seconds
      and @calls.has(Called { second: second - sounding.into, call: sounding.call })
  }

  sounding = @calls.filter(called => called.second <= second < called.end())
  sounding.map(called => Sounding { call: called.call, into: second - called.second })
}

fn Mix.music_at(self, second: Int) -> Music? {
  spec heard = @outing.heard()
  claim (result is none) == every play in heard { not is_playing(play, second) }

  // Each song on the card plays from its own file, from its fade-in to its fade-out.
  claim every play in heard {
    if is_playing(play, second) {
      result is some(music)
        and music.file == play.song.file
        and music.second == play.song.played.from + second - play.start
        and play.song.played.from <= music.second < play.song.played.to
        and music.first_volume == play.song.volume_at(music.second)
        and music.last_volume == play.song.volume_at(music.second + 1)
    }
  }

  // No fade reaches into a kept part.
  claim every play in heard {
    every keep in play.song.keeps {
      if is_playing(play, second)
          and result is some(music)
          and keep.from <= music.second < keep.to {
        music.first_volume == 2 and music.last_volume == 2
      }
    }
  }

  play = try @outing.play_at(second)
  if play.start >= @outing.duration() { return none }
  into = play.song.played.from + second - play.start
  Music {
    file: play.song.file,
    second: into,
    first_volume: play.song.volume_at(into),
    last_volume: play.song.volume_at(into + 1),
  }
}
