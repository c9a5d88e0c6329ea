// All that the runner has entered. This is what's saved, and what Undo steps through.
import json { Json }
import unicode
import ./made_up_songs { is_made_up }
import ./nudge { Leeway }
import ./route { Paces }
import ./song { Energy, FileKey, Song, SongLength, as_entered }
import ./song_file { FileRefusal, SongFile }
import ./workout { Workout }

pub const most_songs = 60

// Other files change the songs only through the methods here.
pub type Plan {
  pub workout: Workout,
  pub paces: Paces,
  pub leeway: Leeway,
  pub readonly songs: List<Song>,
}

pub Plan is Json

pub fn Plan.new(workout: Workout, paces: Paces, leeway: Leeway) -> Plan {
  Plan { workout, paces, leeway, songs: [] }
}

// Reads a saved plan, which may have been edited by hand.
pub fn from_saved(text: Str) -> Plan? {
  // Edits find a song by its id, so each song has its own.
  claim if result is some(plan) {
    every at, song in plan.songs {
      every earlier in 0..at { plan.songs[earlier].id != song.id }
    }
  }

  var decoded = try json.try_decode<Plan>(text)
  if not have_usable_ids(decoded.songs) {
    decoded.songs = List.filled_by(decoded.songs.size, at => decoded.songs[at].with_id(at + 1))
  }

  decoded
}

// Whether the ids all differ, and leave room above them for those of new songs.
fn have_usable_ids(songs: [Song]) -> Bool {
  for at, song in songs {
    if u32.of(song.id) is none or songs[..at].any(earlier => earlier.id == song.id) { return false }
  }

  true
}

pub fn Plan.song(self, id: Int) -> Song? { @songs.first_where(song => song.id == id) }

pub fn Plan.has_any_file(self, lost: [FileKey]) -> Bool { @songs.any(song => song.has_file(lost)) }

// Whether some songs have their files and others don't.
pub fn Plan.has_only_some_files(self, lost: [FileKey]) -> Bool {
  @songs.any(song => song.has_file(lost)) and @songs.any(song => not song.has_file(lost))
}

// Whether it still has each song of an earlier plan, with each of that song's kept parts.
pub fn Plan.has_all_of(self, earlier: Plan) -> Bool {
  earlier.songs.all(
    was => @songs.any(now => now.id == was.id and was.keeps.all(keep => now.keeps.has(keep)))
  )
}

pub fn Plan.add_song(edit self, title: Str, length: SongLength, energy: Energy) {
  claim identical(self, Plan { ..old self, songs: @songs })
  claim @songs.last() is some(added)
    and @songs == old @songs + [added]
    and added == Song(added.id, title, length, energy)

  // Edits find a song by its id, so two songs with one id would be removed together.
  claim every song in old @songs { song.id != @songs.last()?.id }

  id = (@songs.map(song => song.id).max() else 0) + 1
  @songs.push(Song(id, title, length, energy))
}

// Gives a file to the first song of its title that has none, or else adds it as a new song.
// Returns the reason if it's refused.
pub fn Plan.add_file(edit self, file: SongFile, lost: [FileKey]) -> FileRefusal? {
  claim identical(self, Plan { ..old self, songs: @songs })
  claim if result is not none { identical(self, old self) }

  // Adding a file never loses a song or a kept part.
  claim @has_all_of(old self)

  spec found = (old @songs).find_where(song => awaits_file(song, file.title, lost))
  claim if found is some(at) {
    @songs.size == old @songs.size
      and (result is none) == (old @songs)[at].can_have_length(file.length)
      and (result is not none or took_file(@songs[at], (old @songs)[at], file))
      and every other, song in old @songs { other == at or @songs[other] == song }
  }

  claim if found is none { (result is none) == (old @songs.size < most_songs) }
  claim if found is none and result is none {
    @songs.last() is some(added)
      and @songs == old @songs + [added]
      and took_file(added, Song(added.id, file.title, file.length, :steady), file)
  }

  if @songs.find_where(song => awaits_file(song, file.title, lost)) is some(at) {
    return @give_file(at, file)
  }

  if @songs.size >= most_songs { return :no_room }
  @add_song(file.title, file.length, :steady)
  @give_file(@songs.size - 1, file)
}

// Gives a file to this song, whatever its name, in place of any that the song had.
pub fn Plan.choose_file(edit self, id: Int, file: SongFile) -> FileRefusal? {
  claim @has_all_of(old self)
  claim if result is not none { identical(self, old self) }
  claim @songs.size == old @songs.size
  claim every at, song in old @songs {
    @songs[at] == song or (song.id == id and took_file(@songs[at], song, file))
  }

  // It's only refused if the song has gone, or it would cut a kept part.
  claim (result is none) == ((old self).song(id)?.can_have_length(file.length) == true)
  claim if result is none { @songs.any(song => song.id == id and song.file == file.key) }

  at = @songs.find_where(song => song.id == id) else return :song_has_gone
  @give_file(at, file)
}

fn awaits_file(song: Song, title: Str, lost: [FileKey]) -> Bool {
  not song.has_file(lost) and unicode.name_key(song.title) == unicode.name_key(title)
}

spec fn took_file(now: Song, was: Song, file: SongFile) -> Bool {
  as_entered(now) == (was.id, was.title, was.energy, file.length, was.keeps, some(file.key))
}

fn Plan.give_file(edit self, at: Int, file: SongFile) -> FileRefusal? {
  if not @songs[at].can_have_length(file.length) { return :cuts_kept_part }
  @songs[at].set_length(file.length, file: file.key)
  none
}

pub fn Plan.remove_song(edit self, id: Int) {
  claim identical(self, Plan { ..old self, songs: @songs })
  claim @songs == (old @songs).filter(song => song.id != id)

  @songs.retain(song => song.id != id)
}

pub fn Plan.remove_all_songs(edit self) { @songs.clear() }

pub fn Plan.remove_made_up_songs(edit self) {
  claim identical(self, Plan { ..old self, songs: @songs })
  claim @songs == (old @songs).filter(song => not is_made_up(song))

  // It never removes or changes one of hers, and it removes all the others.
  claim every song in old @songs {
    is_hers = song.file is not none
      or song.was_given_file()
      or every listed in made_up_songs.all { listed.0 != song.title or listed.1 != song.length }
    @songs.has(song) == is_hers
  }

  @songs.retain(song => not is_made_up(song))
}

// The same songs, in another order or with other fades.
pub fn Plan.rearranged(self, take songs: List<Song>) -> Plan {
  proved require is_permutation(songs.map(as_entered), @songs.map(as_entered))

  Plan { ..copy self, songs }
}

// The plain order has the songs that have their files, then those that don't, each group in her
// order and played whole.
pub fn Plan.in_plain_order(self, lost: [FileKey]) -> Plan {
  spec with_files = @songs.filter(song => song.has_file(lost))
  spec without_files = @songs.filter(song => not song.has_file(lost))
  claim identical(result, Plan { ..self, songs: result.songs })
  claim result.songs.map(as_entered) == (with_files + without_files).map(as_entered)
  claim is_permutation(result.songs.map(as_entered), @songs.map(as_entered))
  claim every song in result.songs { song.played.from == 0 and song.played.to == song.length }

  in_order =
    @songs.filter(song => song.has_file(lost)) + @songs.filter(song => not song.has_file(lost))
  whole = in_order.map(song => song.lasting(song.length))
  proof permutation_map(in_order, @songs, as_entered)
  prove whole.map(as_entered) == in_order.map(as_entered)
  @rearranged(whole)
}

// Like `change_song`, this does nothing if the song has gone, as when another tab removed it.
pub fn Plan.move_song(edit self, id: Int, to: Size) {
  claim identical(self, Plan { ..old self, songs: @songs })
  claim if every song in old @songs { song.id != id } { @songs == old @songs }

  // No song is lost, repeated or changed.
  claim is_permutation(@songs, old @songs)

  // It lands where she put it, and the others stay in their order.
  spec place = min(to, (old @songs).size - 1)
  claim if (old @songs).find_where(song => song.id == id) is some(at) {
    @songs[place] == (old @songs)[at] and @songs.without(place) == (old @songs).without(at)
  }

  from = @songs.find_where(song => song.id == id) else return
  moved = @songs.remove(from)
  @songs.insert(min(to, @songs.size), moved)
}

pub fn Plan.change_song(edit self, id: Int, change: fn(edit Song)) {
  claim identical(self, Plan { ..old self, songs: @songs })
  claim @songs.size == old @songs.size
  claim every at, song in old @songs { song.id == id or @songs[at] == song }

  if edit @songs.first_where(song => song.id == id) is some(song) { change(edit song) }
}
