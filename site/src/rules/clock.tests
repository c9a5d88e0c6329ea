expect show(0) == "0:00" and show(185) == "3:05" and show(3660) == "61:00"
expect read(" 3:05 ") == 185 and read("3.05") == 185 and read("3,05") == 185 and read("3") == 180

test "what isn't plainly a time is refused" {
  text =
    each("", ":", "1:", ":30", "1.5", "1:60", "-1:00", "1:00:00", "soon", "99999999999999999999")
  expect read(text) is none
}

test "a time reads back as it was shown" (seconds: u16) {
  expect read(show(seconds)) == Int(seconds)
}
