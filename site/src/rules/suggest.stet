// Suggests an order and fade points. The search is free to be clever, or wrong, since all that it
// returns is a wish for each song's place and length. The songs themselves decide what's allowed.
import random
import ./fades { Slot }
import ./fit
import ./nudge { Leeway }
import ./plan { Plan }
import ./song { Song, as_entered }
import ./workout { Interval }

const usual_tries = 12_000

// At first the search accepts a step that costs this much more, to get out of dead ends.
const first_tolerance = 400

pub type Freedom = order_and_fades | fades_only

type Wish { place: Int, seconds: Int }

// Returns the plan unchanged if it finds nothing better.
pub fn improve(plan: Plan, freedom: Freedom, seed: u64, tries: Size = usual_tries) -> Plan {
  // Only the songs change, and they're only reordered and trimmed. None is lost or repeated, and
  // each has the same kept parts as before.
  claim result.workout == plan.workout
    and result.paces == plan.paces
    and result.leeway == plan.leeway
  claim is_permutation(result.songs.map(as_entered), plan.songs.map(as_entered))

  wishes = find_wishes(plan, freedom, seed, tries)
  suggested = Plan { ..plan, songs: arrange(plan.songs, wishes) }
  if fit.of(suggested).cost < fit.of(plan).cost { suggested } else { plan }
}

fn arrange(songs: [Song], wishes: Map<Int, Wish>) -> List<Song> {
  claim is_permutation(result.map(as_entered), songs.map(as_entered))

  var arranged = List<Song>()
  for song in songs {
    arranged.push(song.lasting(wishes.get(song.id)?.seconds else song.length))
  }

  arranged.sort_by(song => wishes.get(song.id)?.place else songs.size)
  arranged
}

fn find_wishes(plan: Plan, freedom: Freedom, seed: u64, tries: Size) -> Map<Int, Wish> {
  intervals = plan.workout.intervals()
  slots = search(plan.songs.map(slot_for), intervals, plan.leeway, freedom, seed, tries)
  var wishes = Map<Int, Wish>()
  for place, sound in fades.choose(slots, intervals, plan.leeway) {
    wishes[slots[place].id] = Wish { place, seconds: sound.seconds }
  }

  wishes
}

fn slot_for(song: Song) -> Slot {
  Slot { id: song.id, energy: song.energy, shortest: song.shortest(), longest: song.length }
}

// Makes small changes at random, and grows steadily fussier about which ones it keeps.
fn search(
  first: [Slot],
  intervals: [Interval],
  leeway: Leeway,
  freedom: Freedom,
  seed: u64,
  tries: Size,
) -> List<Slot> {
  if first.is_empty() { return [] }
  var rng = random.new(seed)
  var current: List<Slot> = first, current_cost = cost(first, intervals, leeway)
  var best = current, best_cost = current_cost
  for left in reverse 0..tries {
    candidate = vary(current, freedom, edit rng)
    candidate_cost = cost(candidate, intervals, leeway)
    if candidate_cost > current_cost + rng.below(1 + first_tolerance * left / tries) { continue }
    (current, current_cost) = (candidate, candidate_cost)
    if current_cost < best_cost { (best, best_cost) = (current, current_cost) }
  }

  best
}

fn cost(slots: [Slot], intervals: [Interval], leeway: Leeway) -> Int {
  fit.measure(intervals, fades.choose(slots, intervals, leeway), leeway).cost
}

fn vary(take slots: List<Slot>, freedom: Freedom, edit rng: random.Rng) -> List<Slot> {
  (one, other) = (rng.below(slots.size), rng.below(slots.size))
  if freedom == :fades_only or rng.below(4) == 0 { slots[one].passes = rng.below(4) }
  if freedom == :fades_only { return slots }
  match rng.below(5) {
    0 | 1 => slots.swap(one, other)
    2 | 3 => {
      moved = slots.remove(one)
      slots.insert(other, moved)
    }
    else => {}
  }

  slots
}
