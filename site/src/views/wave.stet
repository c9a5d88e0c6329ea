// A stretch of a song, drawn as bars with its kept parts boxed. The bars aren't its real waveform,
// even if it has a file. Only their height means something: livelier songs have taller ones.
import icons { Icon }
import ../rules/song { Energy, Part, Song }

table tallest_bar(energy: Energy) -> Int {
  :calm   => 16
  :steady => 30
  :lively => 46
}

// The heights are scrambled from the second, so each bar stays the same as the song is trimmed.
fn bars(item: Song, seconds_per_bar: Int) -> Text {
  var path = ""
  for second in 1..item.length by seconds_per_bar {
    height = tallest_bar(item.energy) * (6 + (second * second + item.length) % 101 % 13) / 18
    path.add("M{second} {50 - height}v{2 * height}")
  }

  path
}

pub fn percent_of(whole: Part, seconds: Int) -> F64 { 100.0 * F64(seconds) / F64(whole.seconds()) }

pub view Wave(item: Song, shown: Part, seconds_per_bar: Int = 5) {
  <span class="wave" aria-hidden="true">
    <svg viewBox="{shown.from} 0 {shown.seconds()} 100" preserveAspectRatio="none">
      <path d={bars(item, seconds_per_bar)} stroke-width={0.56 * F64(seconds_per_bar)}/>
    </svg>
    for at, keep in item.keeps key at {
      <span
        class="kept"
        style.left="{percent_of(shown, keep.from - shown.from)}%"
        style.width="{percent_of(shown, keep.seconds())}%"
      >
        <Icon name={icons.lock}/>
      </span>
    }
  </span>
}
