// Given songs in an order, chooses how long each one plays, so that it ends on a switch if it can.
import ./fit { Sound }
import ./nudge { Leeway }
import ./song { Energy }
import ./workout { Interval }

// A song that can't reach the next switch leaves up to this much for the song that will.
const room_for_next = 90

// A song as the search sees it. `passes` is how many switches it plays through that it could have
// ended on, which makes a short playlist go further. One that `is_whole` isn't trimmed at all.
// One that `is_silent` leaves a gap in her mix, which is as small as it can be if it
// `is_cut_short`.
pub data Slot {
  id: Int,
  energy: Energy,
  shortest: Int,
  longest: Int,
  passes: Int = 0,
  is_whole: Bool = false,
  is_silent: Bool = false,
  is_cut_short: Bool = false,
}

fn Slot.least(self) -> Int {
  if @is_whole { @longest } else { @shortest }
}

// How far the music has got. `now` is in the interval at `index`, which began at `start`.
type Cursor { now: Int = 0, index: Int = 0, start: Int = 0 }

pub fn choose(slots: [Slot], intervals: [Interval], leeway: Leeway) -> List<Sound> {
  var sounds = List<Sound>(), cursor = Cursor {}
  last_in_mix = slots.find_last_where(slot => not slot.is_silent)
  for at, slot in slots {
    // The end of the last song cues nothing, on the card or in the mix, so it's never trimmed.
    after = if at == slots.size - 1 or at == last_in_mix {
      cursor.after(slot.longest, intervals)
    } else if slot.is_cut_short and cursor.index < intervals.size {
      cursor.after(slot.shortest, intervals)
    } else {
      end_on_switch(cursor, slot, intervals, leeway)
        else end_between_switches(cursor, slot, intervals, slots[at + 1].least())
    }

    sounds.push(Sound { energy: slot.energy, seconds: after.now - cursor.now })
    cursor = after
  }

  sounds
}

// Undoes up to this many seconds of trimming, and returns whether it undid any. It starts from the
// end, so that the earlier cues stay in place.
pub fn give_back(
  edit sounds: List<Sound>,
  slots: [Slot],
  seconds: Int,
  skips_silent: Bool = false,
) -> Bool {
  var lacking = seconds
  for at, slot in reverse slots {
    if skips_silent and slot.is_silent { continue }
    given = min(lacking, slot.longest - sounds[at].seconds)
    sounds[at].seconds += given
    lacking -= given
  }

  lacking < seconds
}

// The end of the last interval isn't a switch, so the song that brings her home is left to finish.
fn end_on_switch(cursor: Cursor, slot: Slot, intervals: [Interval], leeway: Leeway) -> Cursor? {
  var start = cursor.start, passes = slot.passes
  for index in cursor.index..intervals.size - 1 {
    due = start + intervals[index].seconds
    end = due.clamp(cursor.now + slot.least(), cursor.now + slot.longest)
    (shortest, longest) = nudge.limits(intervals[index], leeway)
    if end - start < shortest { break }
    if end - start <= longest {
      if passes == 0 { return Cursor { now: end, index: index + 1, start: end } }
      passes -= 1
    }

    start = due
  }

  none
}

fn end_between_switches(
  cursor: Cursor,
  slot: Slot,
  intervals: [Interval],
  next_shortest: Int,
) -> Cursor {
  whole = cursor.after(slot.longest, intervals)
  if whole.index >= intervals.size - 1 { return whole }
  to_switch = whole.start + intervals[whole.index].seconds - cursor.now
  room = max(next_shortest, min(room_for_next, to_switch / 2))
  cursor.after((to_switch - room).clamp(slot.least(), slot.longest), intervals)
}

fn Cursor.after(self, seconds: Int, intervals: [Interval]) -> Cursor {
  var moved = Cursor { ..self, now: @now + seconds }
  while intervals.get(moved.index) is some(interval)
      and moved.start + interval.seconds <= moved.now {
    moved.start += interval.seconds
    moved.index += 1
  }

  moved
}
