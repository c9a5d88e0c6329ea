import ./helpers { half_minute_run }
import ./mix { Mix, Music, Sounding }
import ./outing { Outing }
import ./workout { Round, Workout }

const whole = Music { file: "a", second: 0, first_volume: 2, last_volume: 2 }
const plain = Second { music: whole, calls: [], follows_call: false, precedes_call: false }

fn steady(level: F32) -> List<F32> { List.filled(44_100, level) }

test show_size {
  1682 => "297 MB"
  80   => "14 MB"
  2    => "1 MB"
}

test "the header is that of 16-bit stereo at 44,100 Hz" {
  bytes = header(80)
  expect bytes[..4] == "RIFF".bytes and bytes[8..16] == "WAVEfmt ".bytes
  expect bytes[36..40] == "data".bytes
  expect [4, 16, 24, 28, 40].map(at => Int(bytes.le32(at) else 0))
    == [14_112_036, 16, 44_100, 176_400, 14_112_000]
  expect [20, 22, 32, 34].map(at => Int(bytes.le16(at) else 0)) == [1, 2, 4, 16]
}

test "a fade is even, each ear has its own channel, and a short file is followed by silence" {
  fading = Second { ..plain, music: Music { ..whole, first_volume: 1 } }
  mixed = samples(fading, steady(0.5), steady(-0.25)[..30_000])
  expect [0, 1, 44_100, 44_101, 66_150, 66_151].map(at => Int(mixed[at]))
    == [8192, -4096, 12_288, -6144, 14_336, 0]
}

test "the music is eased for ten milliseconds on either side of a call" {
  mixed = samples(Second { ..plain, follows_call: true, precedes_call: true }, steady(0.5), [])
  expect [0, 147, 441, 43_659, 44_099].map(frame => Int(mixed[2 * frame]))
    == [4096, 8192, 16_384, 16_384, 4123]
}

test "two calls sound together, over a file that's far too loud or isn't numbers" {
  (level, under) = each((F32(9.0), 8191), (-F32.infinity(), -8192), (F32.nan(), 0))
  calls: List<Sounding> = [Sounding { call: :walk, into: 0 }, Sounding { call: :turn, into: 1 }]
  mixed = samples(Second { ..plain, calls }, steady(level), steady(level))
  for frame in 0..44_100 by 7 {
    expect mixed[2 * frame]
      == under + tones.sample(:walk, frame) + tones.sample(:turn, 44_100 + frame)
  }
}

test "no more than two calls overlap, however short the walks are" {
  var plan = half_minute_run()
  rounds: List<Round> = if each(true, false) {
    []
  } else {
    [Round { run: 10, walk: each(0..3), repeats: each(1..3) }]
  }

  plan.workout = Workout { warm_up: each(0..4), rounds, cool_down: each(0, 1, 16) }
  mix = Mix(Outing(plan))
  for second in 0..mix.seconds { expect mix.at(second).calls.size <= 2 }
}
