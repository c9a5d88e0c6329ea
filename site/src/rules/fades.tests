import ./helpers { run, walk }

fn slot(shortest: Int, longest: Int, passes: Int = 0) -> Slot {
  Slot { id: 0, energy: :calm, shortest, longest, passes }
}

fn lengths(slots: [Slot]) -> List<Int> {
  choose(slots, [walk(300), run(60), walk(90), run(60), walk(100)], 10).map(sound => sound.seconds)
}

test "songs end on switches, but the last one is left to finish" {
  expect lengths(List.filled(6, slot(10, 400))) == [300, 60, 90, 60, 400, 400]
}

test "a song that nearly fills an interval leaves more than a scrap for the next" {
  expect lengths([slot(10, 290), slot(10, 200), slot(10, 200)]) == [210, 90, 200]
  expect lengths([slot(10, 290), slot(120, 200), slot(10, 200)]) == [180, 120, 200]
  expect lengths([slot(10, 290)]) == [290]
}

test "leeway is used for a song that can't end on time" {
  expect lengths([slot(305, 400), slot(10, 52), slot(10, 200), slot(10, 200)]) == [305, 52, 90, 200]
}

test "a song plays through a switch if it's told to, or if its kept part is too long" {
  expect lengths([slot(10, 400, passes: 1), slot(10, 200)]) == [360, 200]
  expect lengths([slot(10, 300), slot(61, 200), slot(10, 200)]) == [300, 150, 200]
}

test "a whole song isn't trimmed, and the one before it leaves room" {
  whole = Slot { ..slot(10, 200), is_whole: true }
  expect lengths([slot(10, 290), whole, whole, slot(10, 50)]) == [100, 200, 200, 50]
}

test "trims are given back from the last one, and no song outlasts its length" {
  slots = List.filled(3, slot(10, 400))
  var sounds = [300, 60, 400].map(seconds => Sound { energy: :calm, seconds })
  expect give_back(edit sounds, slots, 350)
  expect sounds.map(sound => sound.seconds) == [310, 400, 400]
  expect give_back(edit sounds, slots, 350)
  expect not give_back(edit sounds, slots, 1)
}

test "a song that's cut short plays as little as it may, unless it's a spare or the last" {
  short = Slot { ..slot(25, 400), is_cut_short: true }
  whole = Slot { ..slot(10, 600), is_whole: true }
  expect lengths([short, slot(10, 400), short]) == [25, 275, 400]
  expect lengths([short, whole, short, short]) == [25, 600, 400, 400]
}

test "trims can be given back to just the songs that she'd hear in the mix" {
  slots = [slot(10, 400), Slot { ..slot(10, 400), is_silent: true }]
  var sounds = [300, 60].map(seconds => Sound { energy: :calm, seconds })
  expect give_back(edit sounds, slots, 150, skips_silent: true)
  expect sounds.map(sound => sound.seconds) == [400, 60]
}
