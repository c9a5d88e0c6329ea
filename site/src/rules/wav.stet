// The mix as a WAV file: a header, and then each second's samples, left and right by turns.
import ./mix { Second, longest_mix }
import ./song_file { frame_rate }
import ./tones { easing_frames }

const header_size = 44
const bytes_a_frame = 4

pub fn size(seconds: Int) -> Int { header_size + seconds * frame_rate * bytes_a_frame }

// As in "297 MB". A mix that rounds to none is called 1.
pub fn show_size(seconds: Int) -> Text { "{max(1, (size(seconds) + 500_000) / 1_000_000)} MB" }

pub fn header(seconds: Int) -> List<u8> {
  require 0 <= seconds <= longest_mix
  claim result.size == header_size

  var bytes = List<u8>()
  bytes.extend("RIFF")
  bytes.put_le32(u32(size(seconds) - 8))
  bytes.extend("WAVEfmt ")
  bytes.put_le32(16)  // The size of the six fields that follow.
  bytes.put_le16(1)   // Plain samples, with no compression.
  bytes.put_le16(2)   // Channels.
  bytes.put_le32(frame_rate)
  bytes.put_le32(frame_rate * bytes_a_frame)
  bytes.put_le16(bytes_a_frame)
  bytes.put_le16(16)  // Bits in a sample.
  bytes.extend("data")
  bytes.put_le32(u32(size(seconds) - header_size))
  bytes
}

// `left` and `right` have this second of the song's file. Where they run out, it's silent.
pub fn samples(second: Second, left: [F32], right: [F32]) -> List<i16> {
  // Whatever the file has, a second lasts a second, so nothing that follows it is moved.
  claim result.size == 2 * frame_rate
  claim every frame in 0..frame_rate {
    result[2 * frame] == music_at(second, frame, level_at(left, frame)) + calls_at(second, frame)
      and result[2 * frame + 1]
        == music_at(second, frame, level_at(right, frame)) + calls_at(second, frame)
  }

  var mixed = List.filled(2 * frame_rate, i16(0))
  for frame in 0..frame_rate {
    // These fit, since only the turn can overlap another call: two thirds and a quarter.
    called = calls_at(second, frame)
    mixed[2 * frame] = i16(music_at(second, frame, level_at(left, frame)) + called)
    mixed[2 * frame + 1] = i16(music_at(second, frame, level_at(right, frame)) + called)
  }

  mixed
}

type Level = Int where -32_768 <= it <= 32_767

// A file can have samples that are beyond full volume, or aren't numbers. Neither may drown a call.
fn level_at(channel: [F32], frame: Int) -> Level {
  sample = channel.get(frame) else return 0
  if sample.is_nan() {
    0
  } else {
    (F64(sample) * 32_768.0).round().to_int_clamped(-32_768, 32_767)
  }
}

fn calls_at(second: Second, frame: Int) -> Int {
  second.calls.sum(sounding => tones.sample(sounding.call, sounding.into * frame_rate + frame))
}

fn music_at(second: Second, frame: Int, level: Level) -> Int {
  require 0 <= frame < frame_rate
  spec is_whole = second.music?.first_volume == 2 and second.music?.last_volume == 2
  spec is_near_call = (second.follows_call and frame < easing_frames)
    or (second.precedes_call and frame_rate - frame < easing_frames)

  claim if second.music is none { result == 0 }

  // Outside a fade, the music is just as it is in the file, or a quarter of that under a call.
  claim if is_whole and second.calls.is_empty() and not is_near_call { result == level }
  claim if is_whole and not second.calls.is_empty() { result == level / 4 }

  // Whatever the file has, the music is quieter than a call.
  claim if not second.calls.is_empty() { -8192 <= result <= 8192 }

  music = second.music else return 0
  volume = music.first_volume * (frame_rate - frame) + music.last_volume * frame
  faded = level * volume / (2 * frame_rate)
  if not second.calls.is_empty() { return faded / 4 }

  // The music is eased down before a call and up after it, so that it's a quarter all through one.
  var clearance = easing_frames
  if second.follows_call { clearance = min(clearance, frame) }
  if second.precedes_call { clearance = min(clearance, frame_rate - frame) }
  faded * (easing_frames + 3 * clearance) / (4 * easing_frames)
}
