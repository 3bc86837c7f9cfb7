test "every week can be typed, with or without spaces and leading zeros" {
  for week in 1..=9999 {
    for typed in ["{week}", "  {week.zero_pad(30)} ", "\u{a0}{week}\u{3000}"] {
      expect read_week(typed) == week
    }
  }
}

test "a number that's out of range isn't a week" {
  // The last is 2 to the 64th, plus 7.
  expect read_week(each("", " ", "0", "0000", "10000", "18446744073709551623")) is none
}

test "a week has nothing but digits" (other: Char) {
  if other is '0'..='9' { return }
  expect read_week("1{other}2") is none
}

test "a week has no sign, point or prefix" {
  expect read_week(each("+7", "-7", "7.", "7.0", "0x7", "1 2", "1,000", "1_0", "7th")) is none
}
