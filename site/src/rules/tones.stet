// What each call sounds like.
import math { tau }
import ./card { Call }
import ./song_file { frame_rate }

// A third of the loudest that a 16-bit sample can be.
pub const loudness = 10_922

// Ten milliseconds, over which an edge is eased so that it doesn't click.
pub const easing_frames = 441

pub data Tone { beeps: Int, hertz: Int, seconds: Int }

pub table of(call: Call) -> Tone {
  :run  => Tone { beeps: 3, hertz: 880, seconds: 1 }
  :walk => Tone { beeps: 1, hertz: 440, seconds: 1 }
  :turn => Tone { beeps: 6, hertz: 1320, seconds: 3 }
  :home => Tone { beeps: 1, hertz: 660, seconds: 2 }
}

// The call's sample, this many frames after it starts. Its beeps and the gaps between them are all
// as long as each other, so it begins and ends with a beep.
pub fn sample(call: Call, frame: Int) -> Int {
  tone = of(call)
  slots = 2 * tone.beeps - 1
  slot_frames = tone.seconds * frame_rate / slots
  slot = frame / slot_frames
  if slot % 2 == 1 { return 0 }

  into = frame % slot_frames
  ease = F64(min(min(into, slot_frames - into), easing_frames)) / F64(easing_frames)
  wave = (tau * F64(tone.hertz * into) / F64(frame_rate)).sin()
  (wave * ease * F64(loudness)).round().to_int_clamped(-loudness, loudness)
}

// The same samples as in the mix, on the browser's scale of -1 to 1.
pub fn whole(call: Call) -> List<F32> {
  List.filled_by(of(call).seconds * frame_rate, frame => F32(sample(call, frame)) / 32_768.0)
}
