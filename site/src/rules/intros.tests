import ./card
import ./fit
import ./helpers { fade_points, half_minute_run, minute_runs }
import ./nudge { Leeway }
import ./song { Energy, Part, Song }

test "only the lively songs on the card skip their intros" {
  var plan = minute_runs()
  expect skip(edit plan) == 2
  expect fade_points(plan)
    == ["0:00–1:00", "0:20–1:20", "0:00–1:00", "0:20–1:20", "0:00–3:00", "0:00–1:00"]
}

test "a song that starts just as she's home is a spare" {
  (start, changed) = each((69, 1), (70, 0))
  var plan = half_minute_run(lengths: [start, 60])
  plan.change_song(2, song => song.energy = :lively)
  plan.change_song(2, song => song.fade_out_at(30))
  expect skip(edit plan) == changed
}

test "a song that only a nudge puts on the card skips its intro too" {
  // With leeway, the first walk lasts until 0:25, so she's home at 1:15 and not at 1:10.
  (leeway, changed) = each((0, 0), (5, 1))
  var plan = half_minute_run(lengths: [25, 47, 60])
  plan.leeway = leeway
  plan.change_song(3, song => song.energy = :lively)
  plan.change_song(3, song => song.fade_out_at(30))
  expect skip(edit plan) == changed
}

// Times are short, so that the intro's end, the song's end and a kept part often meet.
type UpTo25 = Int where 0 <= it <= 25
type Excerpts = List<Excerpt> where it.size <= 8

data Excerpt { before: UpTo25, extra: UpTo25, after: UpTo25, kept_at: UpTo25?, energy: Energy }

fn plan_of_excerpts(excerpts: Excerpts, leeway: Leeway) -> Plan {
  var plan = half_minute_run()
  plan.leeway = leeway
  for at, excerpt in excerpts {
    to = excerpt.before + 10 + excerpt.extra
    plan.add_song("Song", to + excerpt.after, excerpt.energy)
    plan.change_song(at + 1, song => {
      song.fade_in_at(excerpt.before)
      song.fade_out_at(to)
      if excerpt.kept_at is some(from) and from < to { song.keep(Part { from, to: from + 1 }) }
    })
  }

  plan
}

// The slow way, which moves both fades a second at a time for as long as it may.
fn slide(song: Song) -> Part {
  var from = song.played.from, to = song.played.to
  while from < 20 and to < song.length and song.keeps.all(keep => keep.from > from) {
    from += 1
    to += 1
  }

  Part { from, to }
}

test "any playlist is changed as it would be a second at a time" (
  excerpts: Excerpts,
  leeway: Leeway,
) {
  var plan = plan_of_excerpts(excerpts, leeway)
  on_card = card.cues(Outing(plan)).filter_map(cue => cue.song?.id)
  wanted = plan.songs.map(song => {
    if song.energy == :lively and on_card.has(song.id) { slide(song) } else { song.played }
  })

  moved = plan.songs.count(song => song.played != wanted[song.id - 1])
  expect skip(edit plan) == moved
  expect plan.songs.map(song => song.played) == wanted
}

fn timings(plan: Plan) -> List<(Int, card.Call?, Int?)> {
  card.cues(Outing(plan)).map(cue => (cue.second, cue.call, cue.song?.id))
}

test "no time or score moves, and a second skip does nothing" (excerpts: Excerpts, leeway: Leeway) {
  before = plan_of_excerpts(excerpts, leeway)
  var plan = copy before
  _ = skip(edit plan)
  expect timings(plan) == timings(before) and fit.of(plan) == fit.of(before)
  once = copy plan
  expect skip(edit plan) == 0 and plan == once
}
