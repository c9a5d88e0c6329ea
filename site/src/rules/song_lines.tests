test "lines may be typed, or come from a spreadsheet" {
  line = each(
    "Tin Roof 3:24 lively",
    "Tin Roof,3:24,Lively",
    " Tin Roof\t3:24\tLIVELY\r\n",
    "Tin Roof - 3:24 - lively",
    "\u{a0}Tin Roof\u{a0}3:24\u{a0}lively\u{a0}\n\u{a0}",
  )
  expect read(line) == [SongLine { title: "Tin Roof", length: 204, energy: :lively }]
}

expect read("Calm, at 4:15, Café 2:00")
  == [SongLine { title: "Calm, at 4:15, Café", length: 120, energy: :steady }]

test "a line without a title and a length is named" {
  line = each("Highway 12", "3:24 calm", "Blip 0:03", "Tin Roof 3:24 loud", "-")
  expect read("Fine 1:00\n\n{line}") fails UnreadableLine { number: 3 }
}

test "any text is read or refused" (text: Text) {
  songs = read("{text} 3:00") catch _ { return }
  expect songs.last()?.length == 180
}

const marks: List<Text> = [" ", "\t", ",", ";", "|", "-", "–", "—", "\u{a0}"]

// In UTF-8, the last few of these end in the same byte as a dash or a no-break space.
const endings: List<Text> = ["Day", "12", "4:15", "calm", "…", "Voilà", "Ó", "Ô", "こ"]

type Gap = List<u8> where 1 <= it.size <= 4

fn spell(gap: Gap) -> Text { gap.map(pick => marks[pick % marks.size]).join("") }

test "any separators part a line, and those inside its title stay" (
  gaps: [Gap; 3],
  pick: u8,
  energy: Energy?,
) {
  title = "Night{spell(gaps[0])}{endings[pick % endings.size]}"
  rest = energy.map(it => "{spell(gaps[2])}{it.name}") else spell(gaps[2])
  expect read("{title}{spell(gaps[1])}3:10{rest}")
    == [SongLine { title, length: 190, energy: energy else :steady }]
}
