// What the page tests of files and of the mix share.
import test_tabs { BrowserTab, becomes_true, css }
import ../rules/plan { Plan, from_saved }

// A WAV file, made without the page's own writer. `level` is given the frame and the channel.
pub fn wav_of(frames: Int, rate: Int, channels: Int, level: fn(Int, Int) -> Int) -> List<u8> {
  size = frames * channels * 2
  var bytes = List<u8>()
  bytes.extend("RIFF")
  bytes.put_le32(u32(36 + size))
  bytes.extend("WAVEfmt ")
  for word in [16, 1 + channels * 65_536, rate, rate * channels * 2, channels * 2 + 16 * 65_536] {
    bytes.put_le32(u32(word))
  }

  bytes.extend("data")
  bytes.put_le32(u32(size))
  for frame in 0..frames {
    for channel in 0..channels { bytes.put_le16(u16.wrap(level(frame, channel))) }
  }

  bytes
}

// A small file that lasts this many tenths of a second. A lower rate keeps a long one small.
pub fn hum(tenths: Int, rate: Int = 8000) -> List<u8> {
  wav_of(tenths * rate / 10, rate, 1, (_, _) => 1000)
}

pub fn add_files(tab: BrowserTab, files: [(Text, List<u8>)]) {
  for (name, bytes) in files { tab.add_file(name, "audio/wav", bytes) }
  tab.drop_files(css(".drop-zone"), files.map(((name, _)) => name[..]))
  expect becomes_true(1m, () => tab.count(css(".reading")) == 0)
}

// Chooses a file for the song that's open.
pub fn choose_file(tab: BrowserTab, button: Str, name: Str, bytes: [u8]) {
  tab.add_file(name, "audio/wav", bytes)
  tab.type(button, name)
  expect becomes_true(1m, () => tab.count(css("[aria-busy=true]")) == 0)
}

pub fn saved_plan(tab: BrowserTab) -> Plan {
  from_saved(tab.stored(:local, "plan") else "") else panic("no plan is saved")
}

// Each saved song, as in "Tin Roof 0:00–0:30 of 30 steady".
pub fn saved_songs(tab: BrowserTab) -> List<Text> {
  saved_plan(tab).songs.map(it => "{it.title} {it.played.show()} of {it.length} {it.energy.name}")
}

// Where the file of the song at this place is stored.
pub fn file_key(tab: BrowserTab, at: Int) -> Text {
  "song/{saved_plan(tab).songs[at].file else panic("that song has no file")}"
}
