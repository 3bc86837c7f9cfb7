import ../rules/counting { Turn }

const weekdays: List<Text> = ["Monday", "Tuesday", "Wednesday", "Thursday", "Friday"]

pub fn weekday(day: Size) -> Text { weekdays[day] }

pub fn ordinal(turn: Turn) -> Text {
  match turn {
    0 => "1st"
    1 => "2nd"
    2 => "3rd"
    else => "{turn + 1}th"
  }
}

expect [0, 1, 2, 3, 6].map(turn => ordinal(turn)) == ["1st", "2nd", "3rd", "4th", "7th"]
