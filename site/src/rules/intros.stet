// Skips the quiet openings of the lively songs, so that her runs start on the beat.
import ./outing { Outing }
import ./plan { Plan }

// Returns how many songs changed.
pub fn skip(edit plan: Plan) -> Int {
  trip = Outing(plan)
  home = trip.duration()
  songs = trip.plays.map(play => {
    if play.start < home and play.song.energy == :lively {
      play.song.without_intro()
    } else {
      play.song
    }
  })

  var changed = 0
  for at, song in songs {
    if song != plan.songs[at] { changed += 1 }
  }

  plan = plan.rearranged(songs)
  changed
}
