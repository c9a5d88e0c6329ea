// All that the runner has entered. This is what's saved, and what Undo steps through.
import json { Json }
import ./nudge { Leeway }
import ./route { Paces }
import ./song { Energy, Song, SongLength }
import ./workout { Workout }

pub const most_songs = 60

pub data Plan { workout: Workout, paces: Paces, leeway: Leeway, songs: List<Song> }
pub Plan is Json

pub fn Plan.song(self, id: Int) -> Song? { @songs.first_where(song => song.id == id) }

pub fn Plan.add_song(edit self, title: Str, length: SongLength, energy: Energy) {
  id = (@songs.map(song => song.id).max() else 0) + 1
  @songs.push(Song(id, title, length, energy))
}

pub fn Plan.remove_song(edit self, id: Int) { @songs.retain(song => song.id != id) }

// Like `change_song`, this does nothing if the song has gone, as when another tab removed it.
pub fn Plan.move_song(edit self, id: Int, to: Size) {
  from = @songs.find_where(song => song.id == id) else return
  moved = @songs.remove(from)
  @songs.insert(min(to, @songs.size), moved)
}

pub fn Plan.change_song(edit self, id: Int, change: fn(edit Song)) {
  if edit @songs.first_where(song => song.id == id) is some(song) { change(edit song) }
}
