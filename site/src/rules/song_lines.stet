// Reads a pasted list of songs, with a line for each such as "Tin Roof 3:24 lively".
import unicode
import ./clock
import ./song { Energy, SongLength }

pub data SongLine { title: Text, length: SongLength, energy: Energy }

pub data UnreadableLine { number: Int }

// Lists on the web have the last three: an en dash, an em dash and a no-break space.
const separators = " \t,;|-–—\u{a0}".char_list()

pub fn read(text: Str) -> List<SongLine> {
  var songs = List<SongLine>()
  for index, line in text.lines() {
    if line.is_blank() { continue }
    songs.push(read_line(line) else fail UnreadableLine { number: index + 1 })
  }

  songs
}

// A line is read from its end, so that a title can have anything in it.
fn read_line(line: Str) -> SongLine? {
  (before, word) = split_last_word(line)
  energy = Energy.from_name(word.lower_ascii())
  (title, time) = if energy is none { (before, word) } else { split_last_word(before) }

  // Without a colon, the number is likelier to be the end of the title, as in "Highway 12".
  if title.is_blank() or not time.has(':') { return none }
  length = try SongLength.of(try clock.read(time))
  SongLine { title: unicode.trim(title), length, energy: energy else :steady }
}

fn split_last_word(text: Str) -> (Str, Str) {
  trimmed = trim_separators(text)
  before = trim_end_while(trimmed, char => not separators.has(char))
  (trim_separators(before), trimmed[before.size..])
}

fn trim_separators(text: Str) -> Str { trim_end_while(text, char => separators.has(char)) }

fn trim_end_while(text: Str, is_unwanted: fn(Char) -> Bool) -> Str {
  var kept = text, rest = text
  while rest.next_back() is some(char) and is_unwanted(char) { kept = rest }
  kept
}
