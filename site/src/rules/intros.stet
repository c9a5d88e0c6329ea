// Skips the quiet openings of the lively songs, so that her runs start on the beat.
import ./fit
import ./outing { Outing }
import ./plan { Plan }
import ./song { as_entered }

// Returns how many songs changed.
pub fn skip(edit plan: Plan) -> Int {
  claim identical(plan, skipped(old plan))
  claim result == range_list(0, plan.songs.size).count(at => plan.songs[at] != (old plan).songs[at])

  before = replace(edit plan, skipped(plan))
  var changed = 0
  for at, song in plan.songs {
    if song != before.songs[at] { changed += 1 }
  }

  changed
}

fn skipped(plan: Plan) -> Plan {
  spec before = Outing(plan)

  // Only fades change, so she has the same songs in the same order, with their kept parts.
  claim result.workout == plan.workout
    and result.paces == plan.paces
    and result.leeway == plan.leeway
  claim result.songs.map(as_entered) == plan.songs.map(as_entered) and result.has_all_of(plan)

  // Each lively song on the card skips what it can, and every other song is left alone.
  claim every at, play in before.plays {
    is_lively_on_card = play.song.energy == :lively and before.heard().has(play)
    result.songs[at] == if is_lively_on_card { play.song.without_intro() } else { play.song }
  }

  outing = Outing(plan)
  home = outing.duration()
  songs = outing.plays.map(play => {
    if play.start < home and play.song.energy == :lively {
      play.song.without_intro()
    } else {
      play.song
    }
  })

  plan.rearranged(songs)
}

// No song change, switch or turn moves, and the scores stay the same.
pub proof fn moves_nothing(plan: Plan) {
  require skipped(plan) returns _ and Outing(plan) returns _ and Outing(skipped(plan)) returns _

  spec before = Outing(plan)
  spec after = Outing(skipped(plan))
  claim every at, play in before.plays {
    after.plays[at].start == play.start and after.plays[at].end == play.end
  }

  claim after.fitted == before.fitted and after.turn == before.turn
  claim if fit.of(plan) returns score and fit.of(skipped(plan)) returns later { later == score }

  outing.same_times(before, after, before.plays.size)
  prove after.plays.map(play => play.end) == before.plays.map(play => play.end)
}

// Pressing the button twice is the same as pressing it once.
pub proof fn skips_only_once(plan: Plan) {
  require skipped(plan) returns _ and skipped(skipped(plan)) returns _
  claim skipped(skipped(plan)) == skipped(plan)

  moves_nothing(plan)
}
