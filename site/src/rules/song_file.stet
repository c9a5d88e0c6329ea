// What a music file comes to as a song, and why one may be refused.
import unicode
import ./song { FileKey, SongLength }

// Every file is decoded to this many frames a second. A frame is one sample for each ear.
pub const frame_rate = 44_100

// What a file says of its length may be an estimate, so it's given a minute's grace.
const most_stated_seconds = 3660.0

// This holds an hour at 128 kbit/s, which is how a browser records, with no length stated.
const most_unstated_bytes = 60_000_000

pub data SongFile { key: FileKey, title: Text, length: SongLength }

pub table FileRefusal | reason: Str {
  unreadable          | "This browser can't read it as music."
  too_short           | "It's shorter than 0:10."
  too_long            | "It's longer than 60:00."
  hides_length        | "It doesn't say how long it is, and it's over 60 MB."
  no_room             | "A playlist holds 60 songs."
  not_stored          | "This browser couldn't store it."
  cuts_kept_part      | "It's so short that it would cut a kept part."
  song_has_gone       | "Its song has been removed."
}

// A file's name without its extension, or the whole name if that would leave nothing.
pub fn title_of(name: Str) -> Text {
  stem = unicode.trim(name.cut_last('.').0)
  if stem.is_empty() { name } else { stem }
}

// What the browser's player makes of a file's length, without decoding it.
pub type Stated = seconds(F64) | unknown | unplayable

// Decoding takes about 40 MB for each minute, so a file of hours has to be refused before that.
pub fn refusal_unread(stated: Stated, bytes: Int) -> FileRefusal? {
  match stated {
    :seconds(seconds) if seconds > most_stated_seconds => :too_long
    :unknown if bytes > most_unstated_bytes => :hides_length
    :unplayable if bytes > most_unstated_bytes => :unreadable
    else => none
  }
}

// Rounds down to a second. A browser can drop a frame as it converts from another rate, which would
// make a file of just 30 seconds at 48,000 Hz into 0:29, so one frame is allowed for.
pub fn length_of(frames: Int) -> SongLength {
  seconds = (frames + 1) / frame_rate
  if seconds < song.shortest_play { fail FileRefusal.too_short }
  SongLength.of(seconds) else fail FileRefusal.too_long
}
