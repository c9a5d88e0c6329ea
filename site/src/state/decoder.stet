// Has the browser turn a music file into samples.
import browser
import ../rules/song_file { frame_rate }

// Whatever its own rate, the result has the mix's. It's none if the file can't be read as sound.
pub fn decode(file: File) -> AudioBuffer? {
  bytes = await file.array_buffer() catch _ { return none }
  await OfflineAudioContext(2, 1, frame_rate).decode_audio_data(bytes) catch _ { return none }
}
