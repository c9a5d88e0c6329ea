fn with_chorus() -> Song {
  var song = Song(1, "Tin Roof", 200, :lively)
  song.keep(Part { from: 70, to: 110 })
  song
}

test "a fade stops at the edge of a kept part" {
  var song = with_chorus()
  song.fade_in_at(30)
  song.fade_out_at(150)
  expect song.played == Part { from: 30, to: 150 }
  song.fade_in_at(each(71, 120, 999))
  song.fade_out_at(each(109, 20, -5))
  expect song.played == Part { from: 70, to: 110 }
}

test "fades stay inside the song, and ten seconds apart" {
  var song = Song(1, "Tin Roof", 200, :lively)
  song.fade_out_at(500)
  song.fade_in_at(195)
  expect song.played == Part { from: 190, to: 200 }
}

test "the beginning is only trimmed to reach a kept part" {
  expect with_chorus().lasting(120).played == Part { from: 0, to: 120 }
  expect with_chorus().lasting(60).played == Part { from: 50, to: 110 }
  expect with_chorus().lasting(15).played == Part { from: 70, to: 110 }
  expect with_chorus().lasting(900).played == Part { from: 0, to: 200 }
}

test "what lies between two kept parts plays too" {
  var song = with_chorus()
  song.keep(Part { from: 10, to: 20 })
  expect song.lasting(10).played == Part { from: 10, to: 110 }
}

test "skipping an intro moves both fades, as far as 0:20 or the song's end" {
  (length, from, to, wanted) = each(
    (180, 0, 60, "0:20–1:20"),
    (180, 19, 79, "0:20–1:20"),
    (180, 0, 10, "0:20–0:30"),
    (180, 20, 80, "0:20–1:20"),
    (180, 45, 105, "0:45–1:45"),
    (68, 0, 60, "0:08–1:08"),
    (60, 5, 60, "0:05–1:00"),
    (15, 0, 10, "0:05–0:15"),
  )
  var song = Song(1, "Tin Roof", length, :lively)
  song.fade_in_at(from)
  song.fade_out_at(to)
  expect song.without_intro().played.show() == wanted
}

test "skipping an intro stops where the earliest kept part begins" {
  (kept_from, wanted) =
    each((0, "0:00–1:00"), (12, "0:12–1:12"), (20, "0:20–1:20"), (21, "0:20–1:20"))
  var song = Song(1, "Tin Roof", 180, :lively).lasting(60)
  song.keep(Part { from: 40, to: 60 })
  song.keep(Part { from: kept_from, to: kept_from + 3 })
  skipped = song.without_intro()
  expect skipped.played.show() == wanted and skipped.keeps == song.keeps
}

test "keeping a part that was trimmed brings it back, and releasing it lets it go" {
  var song = with_chorus().lasting(40)
  ending = Part { from: 180, to: 200 }
  song.keep(ending)
  song.keep(ending)
  expect song.played == Part { from: 70, to: 200 } and song.keeps.size == 2
  song.release(ending)
  expect song.shortest() == 40
}

test "a new length moves only the fades that it has to" {
  var whole = with_chorus(), trimmed = with_chorus().lasting(150)
  whole.set_length(240)
  trimmed.set_length(240)
  expect whole.played.to == 240 and trimmed.played.to == 150
  trimmed.set_length(110)
  expect trimmed.played.to == 110 and not trimmed.can_have_length(109)
}

test "a saved song that's trimmed inside a kept part isn't read" {
  saved = json.encode(with_chorus())
  expect json.try_decode<Song>(saved) == with_chorus()
  expect json.try_decode<Song>(saved.replace(`"to":200`, `"to":100`)) is none
}
