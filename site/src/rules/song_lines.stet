// Reads a pasted list of songs, with a line for each such as "Tin Roof 3:24 lively".
import ./clock
import ./song { Energy, SongLength }

pub data SongLine { title: Text, length: SongLength, energy: Energy }

pub data UnreadableLine { number: Int }

const separators = ascii_set(" \t,;|-")

pub fn read(text: Str) -> List<SongLine> {
  var songs = List<SongLine>()
  for index, line in text.lines() {
    if line.is_blank() { continue }
    songs.push(read_line(line) else fail UnreadableLine { number: index + 1 })
  }

  songs
}

// A line is read from its end, so that a title can have anything in it.
fn read_line(line: Str) -> SongLine? {
  (before, word) = split_last_word(line)
  energy = Energy.from_name(word.lower_ascii())
  (title, time) = if energy is none { (before, word) } else { split_last_word(before) }

  // Without a colon, the number is likelier to be the end of the title, as in "Highway 12".
  if title.is_blank() or not time.has(':') { return none }
  length = try SongLength.of(try clock.read(time))
  SongLine { title: title.trim(), length, energy: energy else :steady }
}

fn split_last_word(text: Str) -> (Str, Str) {
  trimmed = trim_separators(text)
  start = (trimmed.bytes.find_last_where(byte => separators.has(byte)) else -1) + 1
  (trim_separators(trimmed[..start]), trimmed[start..])
}

fn trim_separators(text: Str) -> Str {
  last = text.bytes.find_last_where(byte => not separators.has(byte)) else return ""
  text[..last + 1]
}
