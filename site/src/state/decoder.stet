// Has the browser turn a music file into samples.
import browser
import ../rules/song_file { Stated, frame_rate }

// A file that isn't too long to decode, as far as can be told without doing so.
pub type Screened { pub readonly file: File }

pub fn screen(file: File) -> Screened {
  stated = await stated_length(file)
  if song_file.refusal_unread(stated, Files.size(file)) is some(refusal) { fail refusal }
  Screened { file }
}

pub fn Screened.count_frames(self) -> Int? { (try await decode(@file)).length }

// Whatever its own rate, the result has the mix's. It's none if the file can't be read as sound.
fn decode(file: File) -> AudioBuffer? {
  bytes = await file.array_buffer() catch _ { return none }
  context = OfflineAudioContext(2, 1, frame_rate)
  sound = await context.decode_audio_data(bytes) catch _ { return none }

  // Chromium's collector only counts samples that have been asked for. Without this, reading twenty
  // songs in a row takes over 2 GB.
  for channel in 0..sound.number_of_channels { _ = sound.get_channel_data(channel) }
  sound
}

// Like `decode`, but surround sound is folded into two channels.
pub fn decode_for_two_ears(file: File) -> AudioBuffer? {
  sound = try await decode(file)
  if sound.number_of_channels <= 2 { return sound }
  context = OfflineAudioContext(2, sound.length, frame_rate)
  source = AudioBufferSourceNode(context, buffer: sound)
  source.connect(context.destination)
  source.start()
  await context.start_rendering() catch _ { return none }
}

// One second for the left ear and for the right. A mono file is in both.
pub fn second_of(sound: AudioBuffer, second: Int) -> (List<F32>, List<F32>) {
  (channel_of(sound, 0, second), channel_of(sound, sound.number_of_channels - 1, second))
}

fn channel_of(sound: AudioBuffer, channel: Int, second: Int) -> List<F32> {
  samples = Float32Array(frame_rate)
  sound.copy_from_channel(samples, channel, buffer_offset: second * frame_rate)
  samples.list()
}

fn stated_length(file: File) -> Stated {
  player = document.create_element("audio").as<HTMLAudioElement>() else return :unknown
  address = URL.create_object_url(file)
  player.preload = "metadata"
  player.src = address

  // Some phones load nothing until it's played, and so never answer.
  await race(
    () => _ = await player.next_loadedmetadata(),
    () => await race(() => _ = await player.next_error(), () => await sleep(5s)),
  )
  (seconds, has_failed) = (player.duration, player.error is not none)

  // A browser allows only so many loaded players, and she may choose a whole folder.
  player.remove_attribute("src")
  player.load()
  URL.revoke_object_url(address)
  if seconds.is_finite() { :seconds(seconds) } else if has_failed { :unplayable } else { :unknown }
}
