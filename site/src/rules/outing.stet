// What a plan comes to once it's laid along the clock. The timeline, the trip and the pocket card
// are all drawn from one Outing, so they can't disagree.
import ./nudge
import ./plan { Plan }
import ./route { Paces }
import ./song { FileKey, Song }
import ./workout { Gait, Interval, total_time }

pub type Outing {
  pub readonly entered: List<Interval>,
  pub readonly fitted: List<Interval>,
  pub readonly paces: Paces,
  pub readonly turn: Int,
  pub readonly plays: List<Play>,
}
  claim @fitted.size == @entered.size
  claim every at in 0..@entered.size { nudge.is_no_harder(@fitted[at], @entered[at]) }
  // The turn halves the workout that she'll really do, with its nudges.
  claim route.is_halfway(@fitted, @paces, @turn)
  claim 0 <= @turn <= total_time(@fitted)
  claim if @fitted.last() is some(last) and last.seconds > 1 { @turn < total_time(@fitted) }
  claim are_back_to_back(@plays)
  // An interval is only nudged in order to end on a song change.
  claim every at in 0..@entered.size {
    @fitted[at] == @entered[at] or is_song_change(@plays, total_time(@fitted[..at + 1]))
  }
  // And never off one, or past one.
  claim every at in 0..@entered.size {
    every second: Int {
      if is_song_change(@plays, second) {
        not nudge.passes(second - total_time(@fitted[..at]), @entered[at], @fitted[at])
      }
    }
  }

// A song's place on the clock.
pub data Play { song: Song, start: Int, end: Int }

// An interval's place on the clock, and the seconds that the music added to it or took from it.
pub data Leg { gait: Gait, start: Int, end: Int, nudge: Int }

// The music starts as she leaves, and each song lasts from its fade-in to its fade-out, with no gap
// or overlap.
spec fn are_back_to_back(plays: [Play]) -> Bool {
  every at, play in plays {
    play.start == (if at == 0 { 0 } else { plays[at - 1].end })
      and play.end - play.start == play.song.played.to - play.song.played.from
      and every earlier in 0..at { plays[earlier].end <= play.start }
  }
}

pub spec fn is_playing(play: Play, second: Int) -> Bool { play.start <= second < play.end }

// Her mix has music only where the song that's playing has its file.
pub spec fn is_music_in_mix(plays: [Play], lost: [FileKey], second: Int) -> Bool {
  plays.any(play => is_playing(play, second) and play.song.has_file(lost))
}

// One song ends and another starts. Silence is no cue, since it could as well be a flat battery.
pub spec fn is_song_change(plays: [Play], second: Int) -> Bool {
  plays.any(play => play.end == second) and plays.any(play => play.start == second)
}

pub fn Outing.new(plan: Plan) -> Outing {
  claim result.plays.map(play => play.song) == plan.songs
  claim result.entered == plan.workout.intervals() and result.paces == plan.paces
  claim every at in 0..result.entered.size {
    nudge.is_close(result.fitted[at], result.entered[at], plan.leeway)
  }

  entered = plan.workout.intervals()
  plays = one_after_another(plan.songs)
  fitted = nudge.to_music(entered, changes_in(plays), plan.leeway)
  Outing { entered, fitted, paces: plan.paces, turn: route.turnaround(fitted, plan.paces), plays }
}

fn one_after_another(songs: [Song]) -> List<Play> {
  claim result.map(play => play.song) == songs and are_back_to_back(result)

  var plays = List<Play>(), start = 0
  for song in songs {
    end = start + song.played.seconds()
    plays.push(Play { song, start, end })
    start = end
  }

  plays
}

// Songs that last as long as each other are at the same times, whichever parts of them play.
pub proof fn same_times(first: Outing, second: Outing, count: Int) {
  require 0 <= count <= first.plays.size == second.plays.size
  require every at, play in first.plays {
    second.plays[at].end - second.plays[at].start == play.end - play.start
  }

  claim every at in 0..count {
    second.plays[at].start == first.plays[at].start and second.plays[at].end == first.plays[at].end
  }

  if count > 0 { same_times(first, second, count - 1) }
}

pub fn changes_in(plays: [Play]) -> List<Int> {
  proved require are_back_to_back(plays)
  claim every second: Int { result.has(second) == is_song_change(plays, second) }

  nudge.song_changes(plays.map(play => play.end))
}

pub fn Outing.legs(self) -> List<Leg> {
  // The legs are the intervals that the turn halves, laid end to end from 0:00.
  claim result.size == @fitted.size
  claim every at, leg in result {
    leg.gait == @fitted[at].gait
      and leg.start == total_time(@fitted[..at])
      and leg.end == leg.start + @fitted[at].seconds
  }

  claim every leg in result { leg.end <= total_time(@fitted) }
  claim every at, leg in result {
    every earlier in 0..at { result[earlier].end <= leg.start }
  }

  // No run that she reads is longer than she entered, and no walk is shorter.
  claim every at, leg in result {
    seconds = leg.end - leg.start
    entered = @entered[at]
    leg.gait == entered.gait
      and leg.nudge == seconds - entered.seconds
      and if leg.gait == :run { seconds <= entered.seconds } else { seconds >= entered.seconds }
  }

  var legs = List<Leg>(), start = 0
  for at, interval in @fitted {
    end = start + interval.seconds
    legs.push(Leg {
      gait: interval.gait,
      start,
      end,
      nudge: interval.seconds - @entered[at].seconds,
    })

    start = end
  }

  legs
}

pub fn Outing.duration(self) -> Int {
  claim result == total_time(@fitted)

  workout.duration(@fitted)
}

fn Outing.length(self) -> Int {
  claim result == route.planned(@fitted, @paces)

  route.length(@fitted, @paces)
}

// At the very second of a change, it's the new song that is playing.
pub fn Outing.play_at(self, second: Int) -> Play? {
  claim every play in @plays {
    if is_playing(play, second) { result == play }
  }

  claim (result is none) == every play in @plays { not is_playing(play, second) }

  @plays.first_where(play => play.start <= second < play.end)
}

pub fn Outing.leg_at(self, second: Int) -> Leg? {
  @legs().first_where(leg => leg.start <= second < leg.end)
}

// Whether she'll hear a song change at this second.
pub fn Outing.is_cued(self, second: Int) -> Bool {
  claim result == is_song_change(@plays, second)

  changes_in(@plays).has(second)
}

// How long she goes without music before she's home.
pub fn Outing.silence(self) -> Int {
  // Those are the last seconds of the trip, and a song is playing in all the others.
  spec home = total_time(@fitted)
  claim 0 <= result <= home
  claim every second in 0..home {
    (second < home - result) == any play in @plays { is_playing(play, second) }
  }

  max(0, @duration() - (@plays.last()?.end else 0))
}

// How long her mix goes without music before she's home.
pub fn Outing.mix_silence(self, lost: [FileKey]) -> Int {
  spec at_home = total_time(@fitted)
  claim result == silent_until(@plays, lost, at_home) and result >= 0
  claim (result == 0) == every second in 0..at_home { is_music_in_mix(@plays, lost, second) }

  home = @duration()
  var silent = 0, now = 0
  for at, play in @plays {
    invariant now == min(home, if at == 0 { 0 } else { @plays[at - 1].end }) and now >= 0
    invariant silent == silent_until(@plays, lost, now)

    end = min(play.end, home)
    proof silence_of_stretch(@plays, lost, now, end, play.song.has_file(lost))
    if not play.song.has_file(lost) { silent += end - now }
    now = end
  }

  proof silence_of_stretch(@plays, lost, now, home, false)
  silent + home - now
}

spec fn silent_until(plays: [Play], lost: [FileKey], end: Int) -> Int {
  range_list(0, end).count(second => not is_music_in_mix(plays, lost, second))
}

// A stretch that's all music adds no silence, and one that has none adds its whole length.
proof fn silence_of_stretch(plays: [Play], lost: [FileKey], from: Int, to: Int, is_music: Bool) {
  require 0 <= from <= to
  require every second in from..to { is_music_in_mix(plays, lost, second) == is_music }
  claim silent_until(plays, lost, to)
    == silent_until(plays, lost, from) + if is_music { 0 } else { to - from }

  if from < to { silence_of_stretch(plays, lost, from, to - 1, is_music) }
}

// The songs that start before she's home. The rest are spares.
pub fn Outing.heard(self) -> List<Play> {
  claim result == @plays.filter(play => play.start < total_time(@fitted))

  home = @duration()
  @plays.filter(play => play.start < home)
}

// Whether she'll be home before one of this song's kept parts ends.
pub fn Outing.misses_kept_part(self, play: Play) -> Bool {
  // If not, every second that she marked plays while she's still out.
  spec home = total_time(@fitted)
  claim (not result) == every keep in play.song.keeps {
    every second in keep.from..keep.to { play.start + second - play.song.played.from < home }
  }

  // She's told of any kept part in a spare, and of none in a song that she hears to its end.
  claim if play.start >= home { result == not play.song.keeps.is_empty() }
  claim if @plays.has(play) and play.end <= home { not result }

  reached = play.song.played.from + @duration() - play.start
  play.song.keeps.any(keep => keep.to > reached)
}

pub fn Outing.title_at(self, second: Int) -> Text { @play_at(second)?.song.title else "No music" }

// The share of the whole distance that she has covered, from 0 to 1.
pub fn Outing.progress_at(self, second: Int) -> F64 {
  spec gone = route.covered(@fitted, @paces, max(second, 0))
  claim identical(result, if @fitted.is_empty() { 0.0 } else { F64(gone) / F64(@length()) })

  if @fitted.is_empty() { return 0.0 }
  F64(route.distance_at(@fitted, @paces, second)) / F64(@length())
}

pub fn Outing.show_length(self) -> Text { @paces.show(@length()) }

pub fn Outing.show_way_out(self) -> Text { @paces.show(@length() / 2) }
