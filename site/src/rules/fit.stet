// Measures how well some music suits a workout. The page shows these figures, and the search for a
// suggestion tries to lower their cost.
import ./nudge { Leeway }
import ./outing { Outing, changes_in, is_song_change }
import ./plan { Plan }
import ./route { Paces }
import ./song { Energy }
import ./workout { Gait, Interval, total_time }

// A cost of 1 is as bad as one second of walking to a steady song.
const cost_of_missed_switch = 240
const cost_of_song_change = 15
const cost_of_silent_second = 9
const cost_of_nudged_second = 3

// She turns on a song, so having one then outweighs the rest.
const cost_of_silent_turn = 1_000_000

// A song that plays for less than this feels like a scrap, and each second short has a cost.
const satisfying_play = 45
const cost_of_scrap_second = 4

table cost_of_second(gait: Gait, energy: Energy) -> Int {
  :run  | :lively => 0
  :run  | :steady => 3
  :run  | :calm   => 7
  :walk | :calm   => 0
  :walk | :steady => 1
  :walk | :lively => 3
}

// All that matters about a song here.
pub data Sound { energy: Energy, seconds: Int }

// `switches` counts the changes between running and walking, and `cued` those on a song change.
// The rest, but for the cost, are in seconds.
pub data Fit {
  switches: Int = 0,
  cued: Int = 0,
  running: Int = 0,
  lively_running: Int = 0,
  silence: Int = 0,
  cost: Int = 0,
}

spec fn cued_switches(outing: Outing) -> Int {
  range_list(1, outing.fitted.size)
    .count(at => is_song_change(outing.plays, total_time(outing.fitted[..at])))
}

pub fn of(plan: Plan) -> Fit {
  // The score counts the same song changes as the timeline and the card.
  claim result.cued == cued_switches(Outing(plan))

  outing = Outing(plan)
  sounds = plan.songs.map(song => Sound { energy: song.energy, seconds: song.played.seconds() })
  tally(outing.entered, outing.fitted, sounds, changes_in(outing.plays), outing.paces)
}

// The same, for music that the search is trying out, along with the intervals as it nudges them.
pub fn measure(
  entered: [Interval],
  sounds: [Sound],
  leeway: Leeway,
  paces: Paces,
) -> (Fit, List<Interval>) {
  changes = nudge.song_changes(ends(sounds))
  fitted = nudge.to_music(entered, changes, leeway)
  (tally(entered, fitted, sounds, changes, paces), fitted)
}

fn tally(
  entered: [Interval],
  fitted: [Interval],
  sounds: [Sound],
  changes: [Int],
  paces: Paces,
) -> Fit {
  claim result.cued == range_list(1, fitted.size).count(at => changes.has(total_time(fitted[..at])))

  var fit = Fit {}, now = 0
  for at, interval in fitted {
    invariant now == total_time(fitted[..at])
    invariant fit.cued == range_list(1, at).count(done => changes.has(total_time(fitted[..done])))

    if at > 0 { fit.add_switch(changes.has(now)) }
    fit.add_interval(interval, now, sounds)
    fit.cost += (interval.seconds - entered[at].seconds).abs() * cost_of_nudged_second
    now += interval.seconds
  }

  var music_end = 0
  for sound in sounds {
    music_end += sound.seconds
    if music_end >= now { break }
    fit.cost += cost_of_song_change + max(0, satisfying_play - sound.seconds) * cost_of_scrap_second
  }

  if fit.silence > 0 and now - fit.silence <= route.turnaround(fitted, paces) {
    fit.cost += cost_of_silent_turn
  }

  fit
}

// This rounds down, so that 100 means every second.
pub fn Fit.lively_percent(self) -> Int {
  if @running == 0 { 0 } else { 100 * @lively_running / @running }
}

fn ends(sounds: [Sound]) -> List<Int> {
  var found = List<Int>()
  for sound in sounds { found.push((found.last() else 0) + sound.seconds) }
  found
}

fn Fit.add_switch(edit self, is_cued: Bool) {
  @switches += 1
  if is_cued { @cued += 1 } else { @cost += cost_of_missed_switch }
}

fn Fit.add_interval(edit self, interval: Interval, start: Int, sounds: [Sound]) {
  end = start + interval.seconds
  var music_end = 0
  for sound in sounds {
    if music_end >= end { break }
    shared = max(0, min(end, music_end + sound.seconds) - max(start, music_end))
    @cost += shared * cost_of_second(interval.gait, sound.energy)
    if interval.gait == :run and sound.energy == :lively { @lively_running += shared }
    music_end += sound.seconds
  }

  silent = (end - music_end).clamp(0, interval.seconds)
  @silence += silent
  @cost += silent * cost_of_silent_second
  if interval.gait == :run { @running += interval.seconds }
}
