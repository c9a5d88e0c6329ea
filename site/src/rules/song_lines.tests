test "lines may be typed, or come from a spreadsheet" {
  line = each(
    "Tin Roof 3:24 lively",
    "Tin Roof,3:24,Lively",
    " Tin Roof\t3:24\tLIVELY\r\n",
    "Tin Roof - 3:24 - lively",
  )
  expect read(line) == [SongLine { title: "Tin Roof", length: 204, energy: :lively }]
}

expect read("Calm, at 4:15, Café 2:00")
  == [SongLine { title: "Calm, at 4:15, Café", length: 120, energy: :steady }]

test "a line without a title and a length is named" {
  line = each("Highway 12", "3:24 calm", "Blip 0:03", "Tin Roof 3:24 loud", "-")
  expect read("Fine 1:00\n\n{line}") fails UnreadableLine { number: 3 }
}

test "any text is read or refused" (text: Text) {
  songs = read("{text} 3:00") catch _ { return }
  expect songs.last()?.length == 180
}
