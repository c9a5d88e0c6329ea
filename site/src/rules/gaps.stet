// Where her mix would have no music before she's home, for songs that the search is trying out.
import ./fades { Slot }
import ./fit { Sound }

// A silence, which comes after this many songs.
pub data Gap { songs_before: Int, start: Int, end: Int }

pub fn find(slots: [Slot], sounds: [Sound], home: Int) -> List<Gap> {
  var gaps = List<Gap>(), start = 0
  for at, slot in slots {
    if start >= home { break }
    end = start + sounds[at].seconds
    if slot.is_silent {
      gaps.push(Gap { songs_before: at, start, end: min(end, home) })
    }

    start = end
  }

  if start < home {
    gaps.push(Gap { songs_before: slots.size, start, end: home })
  }

  gaps
}

// What's left of the gaps once she has put up with this many seconds of them.
pub fn beyond(gaps: [Gap], seconds: Int) -> List<Gap> {
  var rest = List<Gap>(), allowed = seconds
  for gap in gaps {
    start = min(gap.start + allowed, gap.end)
    allowed -= start - gap.start
    if start < gap.end { rest.push(Gap { ..gap, start }) }
  }

  rest
}

pub fn total(gaps: [Gap]) -> Int { gaps.sum(gap => gap.end - gap.start) }
