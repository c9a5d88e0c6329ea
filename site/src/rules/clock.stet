// Reads and writes times as a stopwatch shows them. Every time in the rules is in whole seconds.

// Writes 185 as "3:05".
pub fn show(seconds: Int) -> Text {
  claim if seconds >= 0 { result == "{seconds / 60}:{seconds % 60 / 10}{seconds % 10}" }

  "{seconds / 60}:{(seconds % 60).zero_pad(2)}"
}

// Reads "3:05", or "3" for three minutes. A phone's number pad has no colon, so "3.05" and "3,05"
// are read as 3:05 too. The seconds need both digits, since "1.5" could mean 1:05, 1:30 or 1:50.
pub fn read(text: Str) -> Int? {
  spelled = text.trim().replace(".", ":").replace(",", ":")
  (before, after) = spelled.cut(':')
  minutes = try u16.of(try before.parse_digits(10))
  digits = after else "00"
  seconds = try digits.parse_digits(10)
  if digits.size != 2 or seconds >= 60 { return none }
  Int(minutes) * 60 + seconds
}
