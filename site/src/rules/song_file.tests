test title_of {
  "Porch Light.wav" => "Porch Light"
  "Tin Roof.v2.wav" => "Tin Roof.v2"
  "Tin Roof"        => "Tin Roof"
  " Tin Roof .mp3"  => "Tin Roof"
  ".wav"            => ".wav"
}

test "a length is rounded down, and has to be from 0:10 to 60:00" {
  expect length_of(209 * 4410) == 20
  expect length_of(30 * 44_100 - 1) == 30 and length_of(30 * 44_100 - 2) == 29
  expect length_of(10 * 44_100) == 10 and length_of(36_009 * 4410) == 3600
  expect length_of(each(0, 99 * 4410)) fails :too_short
  expect length_of(3601 * 44_100) fails :too_long
}

test "a file is refused unread if it says it's over 61:00, or doesn't say and is over 60 MB" {
  expect refusal_unread(:seconds(each(0.0, 3600.0, 3660.0)), each(1, 5_000_000_000)) is none
  expect refusal_unread(:seconds(each(3660.1, 36_000.0)), 1) == :too_long
  expect refusal_unread(each(Stated.unknown, :unplayable), 60_000_000) is none
  expect refusal_unread(:unknown, 60_000_001) == :hides_length
  expect refusal_unread(:unplayable, 60_000_001) == :unreadable
}
