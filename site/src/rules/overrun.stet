// Keeps a suggestion from making her mix too long to save.
import ./mix { Mix, latest_home, longest_mix }
import ./outing { Outing, is_playing }
import ./plan { Plan }
import ./promised
import ./song { as_entered }

pub fn can_save(plan: Plan) -> Bool { Mix(Outing(plan)).refusal() is none }

// If she could save her own mix, this trims a song that plays on from her door past the longest
// mix. A kept part may leave it too long all the same.
pub fn trim(suggested: Plan, hers: Plan) -> Plan {
  spec before = Outing(suggested)
  claim result.workout == suggested.workout
    and result.paces == suggested.paces
    and result.leeway == suggested.leeway
  claim result.songs.map(as_entered) == suggested.songs.map(as_entered)

  // No other song is trimmed, and none for any other purpose.
  claim if can_save(suggested) or not can_save(hers) { identical(result, suggested) }
  claim every at, play in before.plays {
    result.songs[at] == play.song
      or (is_playing(play, before.duration()) and play.end > promised.longest_mix)
  }

  if can_save(suggested) or not can_save(hers) { return suggested }
  outing = Outing(suggested)
  home = outing.duration()

  // A song change just after she's home would draw out her last walk, and delay the Home call.
  end = if home + suggested.leeway > latest_home { home } else { longest_mix }
  songs = outing.plays.map(play => {
    if play.start < home < play.end and play.end > longest_mix {
      play.song.lasting(end - play.start)
    } else {
      play.song
    }
  })

  suggested.rearranged(songs)
}
