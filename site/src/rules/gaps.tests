// Each song lasts 0:20, and is silent or not.
fn gaps_of(silent: [Bool], home: Int) -> List<Gap> {
  slot = Slot { id: 0, energy: :calm, shortest: 10, longest: 20 }
  sounds = List.filled(silent.size, Sound { energy: :calm, seconds: 20 })
  find(silent.map(is_silent => Slot { ..slot, is_silent }), sounds, home)
}

fn gap(songs_before: Int, start: Int, end: Int) -> Gap { Gap { songs_before, start, end } }

test "a silent song is a gap until she's home, and so is the time after the last song" {
  expect gaps_of([true, false, true], 70) == [gap(0, 0, 20), gap(2, 40, 60), gap(3, 60, 70)]
  expect gaps_of([false, true, true], 30) == [gap(1, 20, 30)]
  expect gaps_of([false, true], 20) == []
}

test "the silence that's allowed is taken from the earliest gaps" {
  gaps = [gap(0, 0, 20), gap(2, 40, 60)]
  expect beyond(gaps, 0) == gaps and total(gaps) == 40
  expect beyond(gaps, 20) == [gap(2, 40, 60)] and beyond(gaps, 25) == [gap(2, 45, 60)]
  expect beyond(gaps, 40) == []
}
