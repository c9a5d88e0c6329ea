// Looks for the order and the fade points that cost least. Nothing here is proved, or needs to be.
import random { Rng }
import ./fades { Slot }
import ./fit { Fit, Sound }
import ./gaps { Gap }
import ./limits { Limits }
import ./nudge { Leeway }
import ./outing { Outing }
import ./plan { Plan }
import ./route { Paces }
import ./song { FileKey, Song }
import ./workout { Interval }

// Each try compares every song with every interval. A very large plan gets fewer tries, so that the
// page is only held up for about a second.
const most_comparisons = 20_000_000

// At first the search accepts a step that costs this much more, to get out of dead ends.
const first_tolerance = 400

// A fit that breaks a rule is never suggested, so that outweighs every other cost.
const cost_of_broken_rule = 1_000_000_000_000_000

// Next comes each second of silence in her mix beyond what's wanted.
const cost_of_excess_second = 10_000_000

pub type Freedom = order_and_fades | fades_only

// Where a song should come, and how long it should play.
pub data Wish { place: Int, seconds: Int }

type Search {
  intervals: List<Interval>,
  leeway: Leeway,
  paces: Paces,
  freedom: Freedom,
  limits: Limits,
  // This is none if every song has its file, or none does, since files then make no difference.
  mix_goal: MixGoal?,
}

// The search brings the silence in her mix down to `wanted_silence`, if her limits allow that.
type MixGoal { wanted_silence: Int, has_too_few_files: Bool }

fn MixGoal.new(plan: Plan, lost: [FileKey], freedom: Freedom, limits: Limits) -> MixGoal {
  plain_silence = Outing(plan.in_plain_order(lost)).mix_silence(lost)
  MixGoal {
    wanted_silence: match freedom {
      :order_and_fades => min(limits.most_mix_silence, plain_silence)
      :fades_only => limits.most_mix_silence
    },
    has_too_few_files: plain_silence > 0,
  }
}

// Returns a wish for each song's id.
pub fn find_wishes(
  plan: Plan,
  lost: [FileKey],
  freedom: Freedom,
  seed: u64,
  tries: Size,
) -> Map<Int, Wish> {
  var wishes = Map<Int, Wish>()
  intervals = plan.workout.intervals()
  if intervals.is_empty() or plan.songs.is_empty() { return wishes }

  has_only_some_files = plan.has_only_some_files(lost)
  limits = Limits(plan, lost)
  search = Search {
    intervals,
    leeway: plan.leeway,
    paces: plan.paces,
    freedom,
    limits,
    mix_goal: if has_only_some_files { MixGoal(plan, lost, freedom, limits) } else { none },
  }

  affordable = min(tries, most_comparisons / (intervals.size * plan.songs.size))
  hers = plan.songs.map(song => slot_for(song, has_only_some_files and not song.has_file(lost)))
  slots = search.refine(search.first_guess(hers), seed, affordable)
  for place, sound in search.try_out(slots).sounds {
    wishes[slots[place].id] = Wish { place, seconds: sound.seconds }
  }

  wishes
}

type Trial { sounds: List<Sound>, cost: Int, tries: Int }

// Chooses the fades, gives back any trims that would add to her silence, and prices what's left.
// Giving one back changes the nudges, which may bring her home later, so it can take a few tries.
fn Search.try_out(self, slots: [Slot]) -> Trial {
  var sounds = fades.choose(slots, @intervals, @leeway), tries = 0
  loop {
    tries += 1
    outcome = @measure(slots, sounds)
    if give_back_for_mix(edit sounds, slots, outcome) { continue }
    if @give_back_for_card(edit sounds, slots, outcome) { continue }
    cost = @price(slots, sounds, outcome)
    return Trial { sounds, cost, tries }
  }
}

// What some fades come to. `mix` is only worked out if the search has a goal for it.
type Outcome { fit: Fit, fitted: List<Interval>, home: Int, mix: MixGaps? }

// All the silence in her mix, and the part of it that's beyond the goal.
type MixGaps { silent: List<Gap>, excess: List<Gap> }

fn Search.measure(self, slots: [Slot], sounds: [Sound]) -> Outcome {
  (found, fitted) = fit.measure(@intervals, sounds, @leeway, @paces)
  home = workout.duration(fitted)
  goal = @mix_goal else return Outcome { fit: found, fitted, home, mix: none }
  silent = gaps.find(slots, sounds, home)
  excess = gaps.beyond(silent, goal.wanted_silence)
  Outcome { fit: found, fitted, home, mix: MixGaps { silent, excess } }
}

// The files before the first gap too many play for longer, so as to push it past her door. Returns
// whether any could.
fn give_back_for_mix(edit sounds: List<Sound>, slots: [Slot], outcome: Outcome) -> Bool {
  gap = outcome.mix?.excess.first() else return false
  earlier = slots[..gap.songs_before]
  fades.give_back(edit sounds, earlier, outcome.home - gap.start, skips_silent: true)
}

// If the music stops sooner than hers did, any songs play for longer. Returns whether any did.
fn Search.give_back_for_card(
  self,
  edit sounds: List<Sound>,
  slots: [Slot],
  outcome: Outcome,
) -> Bool {
  lacking = outcome.fit.silence - @limits.most_card_silence
  lacking > 0 and fades.give_back(edit sounds, slots, lacking)
}

fn Search.price(self, slots: [Slot], sounds: [Sound], outcome: Outcome) -> Int {
  var cost = outcome.fit.cost
  if outcome.fit.silence > @limits.most_card_silence { cost += cost_of_broken_rule }
  if not @limits.allow_length(slots, sounds, outcome.home) { cost += cost_of_broken_rule }

  // Without a goal for the mix, the turn is left to the fit's own cost for a silent one.
  mix = outcome.mix else return cost
  turn = route.turnaround(outcome.fitted, @paces)
  if not @limits.allow_mix(sounds, mix.silent, turn) { cost += cost_of_broken_rule }
  cost + gaps.total(mix.excess) * cost_of_excess_second
}

// A few more switches than a song of this length would usually span.
fn Search.most_passes(self, length: Int) -> Int {
  length * @intervals.size / workout.duration(@intervals) + 2
}

// The search starts from the cheapest of a few simple guesses, which treat all her songs alike.
fn Search.first_guess(self, slots: [Slot]) -> List<Slot> {
  usual_length = slots.sum(slot => slot.longest) / slots.size

  // Every song ends on the first switch that it can, or on the second, and so on.
  var guesses =
    List.filled_by(@most_passes(usual_length), passes => slots.map(slot => Slot { ..slot, passes }))

  // Every song plays whole.
  guesses.push(slots.map(slot => Slot { ..slot, is_whole: true }))

  // Her files play whole, and the songs that have none are cut as short as they can be.
  guesses.push(slots.map(slot => Slot { ..slot, is_whole: true, is_cut_short: slot.is_silent }))

  // Those are in her own order. If that may change, each is also tried with her files first.
  if @freedom == :order_and_fades and @mix_goal is not none {
    guesses += guesses.map(guess => guess.sorted_by(slot => slot.is_silent))
  }

  guesses.min_by(guess => @try_out(guess).cost) else panic("there are at least two guesses")
}

fn slot_for(song: Song, is_silent: Bool) -> Slot {
  Slot {
    id: song.id,
    energy: song.energy,
    shortest: song.shortest(),
    longest: song.length,
    is_silent,
  }
}

// Makes small changes at random, and grows steadily fussier about which ones it keeps.
fn Search.refine(self, first: List<Slot>, seed: u64, tries: Int) -> List<Slot> {
  var rng = random.new(seed)
  var current = first, current_cost = @try_out(first).cost
  var best = current, best_cost = current_cost
  var left = tries
  while left > 0 {
    var candidate = @vary(current, edit rng)

    // The rules for her mix can bar every single change, and still allow two at once.
    if @mix_goal is not none and rng.below(4) == 0 { candidate = @vary(candidate, edit rng) }
    trial = @try_out(candidate)
    left = max(0, left - trial.tries)
    if trial.cost > current_cost + rng.below(1 + first_tolerance * left / tries) { continue }
    (current, current_cost) = (candidate, trial.cost)
    if current_cost < best_cost { (best, best_cost) = (current, current_cost) }
  }

  best
}

fn Search.vary(self, take slots: List<Slot>, edit rng: Rng) -> List<Slot> {
  (one, other) = (rng.below(slots.size), rng.below(slots.size))

  // If her files can't last the trip, trimming one nearly always adds silence.
  is_usually_whole = @mix_goal?.has_too_few_files == true and not slots[one].is_silent
  slots[one].is_whole = (rng.below(8) == 0) != is_usually_whole
  slots[one].is_cut_short = slots[one].is_silent and rng.below(8) == 0
  if @freedom == :fades_only or rng.below(4) == 0 {
    slots[one].passes = rng.below(@most_passes(slots[one].longest) + 1)
  }

  if @freedom == :fades_only { return slots }
  match rng.below(5) {
    0 | 1 => slots.swap(one, other)
    2 | 3 => {
      moved = slots.remove(one)
      slots.insert(other, moved)
    }
    else => {}
  }

  slots
}
