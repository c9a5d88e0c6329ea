// Looks for the order and the fade points that cost least. Nothing here is proved, or needs to be.
import random { Rng }
import ./fades { Slot }
import ./fit { Sound }
import ./gaps { Gap }
import ./mix { latest_home, longest_mix }
import ./nudge { Leeway }
import ./outing { Outing }
import ./overrun
import ./plan { Plan }
import ./route { Paces }
import ./song { FileKey, Song }
import ./workout { Interval }

// Each try compares every song with every interval. A very large plan gets fewer tries, so that the
// page is only held up for about a second.
const most_comparisons = 20_000_000

// At first the search accepts a step that costs this much more, to get out of dead ends.
const first_tolerance = 400

// A fit that breaks a rule is never suggested, so that outweighs every other cost.
const cost_of_broken_rule = 1_000_000_000_000_000

// Next comes each second of silence in her mix beyond what's wanted.
const cost_of_excess_second = 10_000_000

pub type Freedom = order_and_fades | fades_only

// Where a song should come, and how long it should play.
pub data Wish { place: Int, seconds: Int }

type Search {
  intervals: List<Interval>,
  leeway: Leeway,
  paces: Paces,
  freedom: Freedom,
  most_silence: Int,
  must_be_saveable: Bool,
  // This is none if every song has its file, or none does.
  mix: MixLimits?,
}

// What the rules ask of her mix. It's held to `wanted_silence` if that breaks none of the others.
type MixLimits {
  most_silence: Int,
  wanted_silence: Int,
  needs_song_at_turn: Bool,
  needs_file_at_turn: Bool,
  has_too_few_files: Bool,
}

fn MixLimits.new(plan: Plan, lost: [FileKey], freedom: Freedom) -> MixLimits {
  outing = Outing(plan)
  most_silence = outing.mix_silence(lost)
  at_turn = outing.play_at(outing.turn)
  plain_silence = Outing(plan.in_plain_order(lost)).mix_silence(lost)
  MixLimits {
    most_silence,
    wanted_silence: match freedom {
      :order_and_fades => min(most_silence, plain_silence)
      :fades_only => most_silence
    },
    needs_song_at_turn: at_turn is not none,
    needs_file_at_turn: at_turn?.song.has_file(lost) == true,
    has_too_few_files: plain_silence > 0,
  }
}

fn MixLimits.allow(self, silent: [Gap], turn: Int, music_end: Int) -> Bool {
  if @needs_song_at_turn and music_end <= turn { return false }
  if @needs_file_at_turn and silent.any(gap => gap.start <= turn < gap.end) { return false }
  gaps.total(silent) <= @most_silence
}

// Returns a wish for each song's id.
pub fn find_wishes(
  plan: Plan,
  lost: [FileKey],
  freedom: Freedom,
  seed: u64,
  tries: Size,
) -> Map<Int, Wish> {
  var wishes = Map<Int, Wish>()
  intervals = plan.workout.intervals()
  if intervals.is_empty() or plan.songs.is_empty() { return wishes }

  has_only_some_files = plan.has_only_some_files(lost)
  search = Search {
    intervals,
    leeway: plan.leeway,
    paces: plan.paces,
    freedom,
    most_silence: fit.of(plan).silence,
    must_be_saveable: overrun.can_save(plan),
    mix: if has_only_some_files { MixLimits(plan, lost, freedom) } else { none },
  }

  affordable = min(tries, most_comparisons / (intervals.size * plan.songs.size))
  hers = plan.songs.map(song => slot_for(song, has_only_some_files and not song.has_file(lost)))
  slots = search.refine(search.first_guess(hers), seed, affordable)
  for place, sound in search.try_out(slots).sounds {
    wishes[slots[place].id] = Wish { place, seconds: sound.seconds }
  }

  wishes
}

type Trial { sounds: List<Sound>, cost: Int, tries: Int }

// Chooses the fades, and then takes back those that would add to her silence. That changes the
// nudges, which may bring her home later, so it can take a few tries.
fn Search.try_out(self, slots: [Slot]) -> Trial {
  var sounds = fades.choose(slots, @intervals, @leeway), tries = 0
  loop {
    tries += 1
    (found, fitted) = fit.measure(@intervals, sounds, @leeway, @paces)
    home = workout.duration(fitted)
    var cost = found.cost
    if @must_be_saveable and overruns(slots, sounds, home) { cost += cost_of_broken_rule }
    if @mix is some(limits) {
      silent = gaps.find(slots, sounds, home)
      excess = gaps.beyond(silent, limits.wanted_silence)
      if excess.first() is some(gap) {
        // The files before it play for longer, so as to push it past her door.
        earlier = slots[..gap.songs_before]
        if fades.give_back(edit sounds, earlier, home - gap.start, skips_silent: true) { continue }
      }

      cost += gaps.total(excess) * cost_of_excess_second
      (turn, music_end) = (route.turnaround(fitted, @paces), sounds.sum(sound => sound.seconds))
      if not limits.allow(silent, turn, music_end) { cost += cost_of_broken_rule }
    }

    if found.silence <= @most_silence { return Trial { sounds, cost, tries } }
    if not fades.give_back(edit sounds, slots, found.silence - @most_silence) {
      return Trial { sounds, cost: cost + cost_of_broken_rule, tries }
    }
  }
}

// Whether the mix would be too long, even with the song that brings her home trimmed.
fn overruns(slots: [Slot], sounds: [Sound], home: Int) -> Bool {
  var start = 0
  for at, sound in sounds {
    if start >= home { break }
    if start + slots[at].shortest > longest_mix { return true }
    start += sound.seconds
  }

  home > latest_home
}

// A few more switches than a song of this length would usually span.
fn Search.most_passes(self, length: Int) -> Int {
  length * @intervals.size / workout.duration(@intervals) + 2
}

// Her own order, with every song playing through the same number of switches, or else whole, or
// whole but for the silent ones. Each is tried with her files first too, if it may be.
fn Search.first_guess(self, slots: [Slot]) -> List<Slot> {
  usual_length = slots.sum(slot => slot.longest) / slots.size
  var guesses =
    List.filled_by(@most_passes(usual_length), passes => slots.map(slot => Slot { ..slot, passes }))
  guesses.push(slots.map(slot => Slot { ..slot, is_whole: true }))
  guesses.push(slots.map(slot => Slot { ..slot, is_whole: true, is_cut_short: slot.is_silent }))
  if @freedom == :order_and_fades and @mix is not none {
    guesses += guesses.map(guess => guess.sorted_by(slot => slot.is_silent))
  }

  guesses.min_by(guess => @try_out(guess).cost) else panic("there are at least two guesses")
}

fn slot_for(song: Song, is_silent: Bool) -> Slot {
  Slot {
    id: song.id,
    energy: song.energy,
    shortest: song.shortest(),
    longest: song.length,
    is_silent,
  }
}

// Makes small changes at random, and grows steadily fussier about which ones it keeps.
fn Search.refine(self, first: List<Slot>, seed: u64, tries: Int) -> List<Slot> {
  var rng = random.new(seed)
  var current = first, current_cost = @try_out(first).cost
  var best = current, best_cost = current_cost
  var left = tries
  while left > 0 {
    var candidate = @vary(current, edit rng)

    // The rules for her mix can bar every single change, and still allow two at once.
    if @mix is not none and rng.below(4) == 0 { candidate = @vary(candidate, edit rng) }
    trial = @try_out(candidate)
    left = max(0, left - trial.tries)
    if trial.cost > current_cost + rng.below(1 + first_tolerance * left / tries) { continue }
    (current, current_cost) = (candidate, trial.cost)
    if current_cost < best_cost { (best, best_cost) = (current, current_cost) }
  }

  best
}

fn Search.vary(self, take slots: List<Slot>, edit rng: Rng) -> List<Slot> {
  (one, other) = (rng.below(slots.size), rng.below(slots.size))

  // If her files can't last the trip, trimming one nearly always adds silence.
  is_usually_whole = @mix?.has_too_few_files == true and not slots[one].is_silent
  slots[one].is_whole = (rng.below(8) == 0) != is_usually_whole
  slots[one].is_cut_short = slots[one].is_silent and rng.below(8) == 0
  if @freedom == :fades_only or rng.below(4) == 0 {
    slots[one].passes = rng.below(@most_passes(slots[one].longest) + 1)
  }

  if @freedom == :fades_only { return slots }
  match rng.below(5) {
    0 | 1 => slots.swap(one, other)
    2 | 3 => {
      moved = slots.remove(one)
      slots.insert(other, moved)
    }
    else => {}
  }

  slots
}
