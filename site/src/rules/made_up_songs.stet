// The songs that a first visit shows, which don't exist, and how to tell them from her own.
import ./song { Energy, Song, SongLength }

pub const all: List<(Text, SongLength, Energy)> = [
  ("Neon Shoelaces", 204, :lively),
  ("Porch Light", 188, :calm),
  ("Slow Tide", 221, :calm),
  ("Green Light Go", 174, :lively),
  ("Paper Kites", 196, :steady),
  ("Moss and Stone", 172, :calm),
  ("Heartbeat Hill", 213, :lively),
  ("Sunday Kitchen", 205, :calm),
  ("Second Wind", 192, :lively),
  ("Long Way Round", 234, :steady),
  ("Low Sun", 183, :calm),
  ("Kettle On", 199, :calm),
]

// A song that was given a file is hers, even if the browser has since lost it.
pub fn is_made_up(song: Song) -> Bool {
  not song.was_given_file()
    and all.any(((title, length, _)) => song.title == title and song.length == length)
}
