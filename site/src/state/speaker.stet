// Plays a call by itself, so that she can learn it.
import browser
import widgets/toasts
import ../rules/card { Call }
import ../rules/song_file { frame_rate }
import ../rules/tones

// A browser allows sound only after a press, so this is made for the first one.
var context: AudioContext? = none
var latest: AudioBufferSourceNode? = none

pub action play(call: Call) {
  restart if running

  if @context is none and window.supports("AudioContext") { @context = AudioContext() }
  output = @context else return toasts.show("This browser can't play sound.", kind: :error)
  samples = tones.whole(call)
  sound = AudioBuffer(length: samples.size, sample_rate: frame_rate)
  sound.copy_to_channel(samples, 0)
  if @latest is some(source) { source.stop() }
  source = AudioBufferSourceNode(output, buffer: sound)
  source.connect(output.destination)
  source.start()
  @latest = source

  // A phone suspends a page's sound while the page is out of sight.
  await output.resume() catch _ { toasts.show("This browser wouldn't play it.", kind: :error) }
}
