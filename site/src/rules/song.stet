// A song, the part of it that plays, and the parts that are marked to keep.
import json { Json }
import ./clock

// No song is trimmed to less than this, or it would be over before she could recognize it.
pub const shortest_play = 10
pub const longest_song = 3600

const intro_seconds = 20

pub type SongLength = Int where shortest_play <= it <= longest_song

pub table Energy | label: Str {
  calm           | "Calm"
  steady         | "Steady"
  lively         | "Lively"
}

pub Energy is Json

// A stretch of a song, in seconds from its beginning.
pub data Part { from: Int, to: Int } where 0 <= from < to
pub Part is Json

pub fn Part.seconds(self) -> Int { @to - @from }

pub fn Part.show(self) -> Text { "{clock.show(@from)}–{clock.show(@to)}" }

// Names a stored file. Each file that she adds gets a new one, since titles change and ids are
// reused.
pub type FileKey = Text

pub type Song {
  pub readonly id: Int,
  pub title: Text,
  pub energy: Energy,
  pub readonly length: SongLength,
  pub readonly played: Part,
  pub readonly keeps: List<Part>,
  pub readonly file: FileKey? = none,
  // The lost file that it had, until she typed a length in its place.
  former_file: FileKey? = none,
}
  // No song is trimmed inside a part that's marked to keep, and no such part is left out.
  claim every keep in @keeps { @played.from <= keep.from and keep.to <= @played.to }
  // The timeline never counts on music that the song doesn't have.
  claim @played.to <= @length and @played.to - @played.from >= shortest_play
  // Nor can a trim get round the first rule by dropping the mark.
  claim every method except [release] {
    every keep in old @keeps { @keeps.has(keep) }
  }
  // It keeps its file, and its length can't be changed without saying which file that's the length
  // of.
  claim every method except [set_length] { @file == old @file and @length == old @length }
  // Nor does it ever forget that it was given one.
  claim every method {
    if old @file is not none or old @former_file is not none {
      @file is not none or @former_file is not none
    }
  }

pub Song is Json

pub fn Song.new(id: Int, title: Str, length: SongLength, energy: Energy) -> Song {
  claim result.id == id
    and result.title == title
    and result.energy == energy
    and result.length == length
  claim result.keeps.is_empty() and result.played.from == 0 and result.played.to == length
  claim result.file is none

  Song { id, title, energy, length, played: Part { from: 0, to: length }, keeps: [] }
}

pub fn Song.with_id(self, id: Int) -> Song { Song { ..self, id } }

// Everything about a song that trimming has to leave alone.
pub spec fn as_entered(song: Song) -> (Int, Text, Energy, Int, List<Part>, FileKey?) {
  (song.id, song.title, song.energy, song.length, song.keeps, song.file)
}

// Whether these fade points are in the song, far enough apart, and outside its kept parts.
spec fn may_play(song: Song, from: Int, to: Int) -> Bool {
  0 <= from
    and from + shortest_play <= to <= song.length
    and every keep in song.keeps { from <= keep.from and keep.to <= to }
}

fn Song.first_kept(self) -> Int {
  claim 0 <= result <= @length and every keep in @keeps { result <= keep.from }
  claim result == @length or any keep in @keeps { result == keep.from }

  @keeps.min_by(keep => keep.from)?.from else @length
}

fn Song.last_kept(self) -> Int {
  claim 0 <= result <= @length and every keep in @keeps { keep.to <= result }
  claim result == 0 or any keep in @keeps { result == keep.to }

  @keeps.max_by(keep => keep.to)?.to else 0
}

// The fewest seconds that it can be trimmed to.
pub fn Song.shortest(self) -> Int { max(shortest_play, @last_kept() - @first_kept()) }

// A fade lasts two seconds at most, so on each whole second a song's volume is in halves.
pub type Halves = Int where 0 <= it <= 2

// Its volume as it reaches this second of its file.
pub fn Song.volume_at(self, second: Int) -> Halves {
  require @played.from <= second <= @played.to
  spec since = second - @played.from
  spec until_end = @played.to - second
  claim every keep in @keeps {
    if keep.from <= second <= keep.to { result == 2 }
  }

  // Only the two seconds inside a trimmed end are faded, and they are unless they're kept.
  claim if (@played.from == 0 or since >= 2) and (@played.to == @length or until_end >= 2) {
    result == 2
  }

  claim if @played.from > 0 and since < 2 and every keep in @keeps { second < keep.from } {
    result == since
  }

  claim if @played.to < @length and until_end < 2 and every keep in @keeps { keep.to < second } {
    result == until_end
  }

  if @played.from > 0 and second < min(@played.from + 2, @first_kept()) {
    return second - @played.from
  }

  if @played.to < @length and second > max(@played.to - 2, @last_kept()) {
    return @played.to - second
  }

  2
}

// Moves the fade-in as near to this second as it may go.
pub fn Song.fade_in_at(edit self, second: Int) {
  claim as_entered(self) == as_entered(old self) and @played.to == old @played.to
  claim if may_play(old self, second, @played.to) { @played.from == second }

  @played.from = second.clamp(0, min(@first_kept(), @played.to - shortest_play))
}

// Moves the fade-out as near to this second as it may go.
pub fn Song.fade_out_at(edit self, second: Int) {
  claim as_entered(self) == as_entered(old self) and @played.from == old @played.from
  claim if may_play(old self, @played.from, second) { @played.to == second }

  @played.to = second.clamp(max(@last_kept(), @played.from + shortest_play), @length)
}

// Trims it to last as near to this long as it may. A song is easiest to recognize from its
// beginning, so that's only trimmed in order to reach a kept part.
pub fn Song.lasting(self, seconds: Int) -> Song {
  claim as_entered(result) == as_entered(self)
  claim if @keeps.is_empty() {
    result.played.to - result.played.from == seconds.clamp(10, @length)
  }

  claim every start in 0..@length {
    if may_play(self, start, start + seconds) { result.played.to - result.played.from == seconds }
  }

  allowed = seconds.clamp(@shortest(), @length)
  from = max(0, @last_kept() - allowed)
  Song { ..self, played: Part { from, to: from + allowed } }
}

// Moves both fades later together, until the fade-in is past the intro. They stop sooner if the
// song ends, or a kept part begins.
pub fn Song.without_intro(self) -> Song {
  spec now = result.played
  claim identical(result, Song { ..self, played: result.played })
  claim now.to - now.from == @played.to - @played.from

  // Nothing but the intro is skipped, and no less of it than may be.
  claim @played.from <= now.from <= max(@played.from, 20)
  claim now.from >= 20 or now.to == @length or any keep in @keeps { keep.from == now.from }

  later = min(min(intro_seconds, @first_kept()) - @played.from, @length - @played.to)
  if later <= 0 { return self }
  Song { ..self, played: Part { from: @played.from + later, to: @played.to + later } }
}

// Marks a part to keep, and brings back whatever had been trimmed from it.
pub fn Song.keep(edit self, part: Part) {
  require part.to <= @length
  claim @keeps.has(part) and every keep in old @keeps { @keeps.has(keep) }
  claim every keep in @keeps { keep == part or (old @keeps).has(keep) }
  claim identical((@id, @title, @energy, @length), old (@id, @title, @energy, @length))

  @played = Part { from: min(@played.from, part.from), to: max(@played.to, part.to) }
  if not @keeps.has(part) { @keeps.push(part) }
}

pub fn Song.release(edit self, part: Part) {
  // That part is no longer kept, and all the others still are.
  claim every other: Part {
    @keeps.has(other) == (other != part and (old @keeps).has(other))
  }

  claim identical(self, Song { ..old self, keeps: @keeps })

  @keeps.retain(keep => keep != part)
}

pub fn Song.can_have_length(self, length: SongLength) -> Bool { @last_kept() <= length }

// `lost` has the files that the browser no longer has.
pub fn Song.has_file(self, lost: [FileKey]) -> Bool { @file is some(key) and not lost.has(key) }

pub fn Song.was_given_file(self) -> Bool { @file is not none or @former_file is not none }

// Corrects the song's length, to that of its new file or to one that she typed. One that played to
// its end still does.
pub fn Song.set_length(edit self, length: SongLength, file: FileKey? = none) {
  require @can_have_length(length)
  claim @length == length and @file == file and @keeps == old @keeps
  claim identical((@id, @title, @energy), old (@id, @title, @energy))

  to = if @played.to == @length { length } else { min(@played.to, length) }
  @played = Part { from: min(@played.from, to - shortest_play), to }
  @length = length
  if file is none and @file is not none { @former_file = @file }
  @file = file
}
