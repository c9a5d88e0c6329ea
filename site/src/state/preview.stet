// How far the preview of the trip has got.
import ./editor

const times_faster = 40.0

var elapsed = 0.0
pub var is_playing = false

live duration = editor.outing.duration()

// The workout may have been shortened since the preview got here.
pub live second: Int = @elapsed.to_int_clamped(0, @duration)

pub fn toggle() {
  if @second == @duration { @elapsed = 0.0 }
  @is_playing = not @is_playing
}

pub fn seek(to: Int) {
  @is_playing = false
  @elapsed = F64(to)
}

task advance {
  run while @is_playing

  var last_frame = await Window.next_frame()
  while @second < @duration {
    now = await Window.next_frame()

    // A hidden tab gets no frames, and the dot shouldn't leap when it's shown again.
    @elapsed += min(now - last_frame, 250.0) / 1000.0 * times_faster
    last_frame = now
  }

  @is_playing = false
}
