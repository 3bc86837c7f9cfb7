import ./counting { Beats, Seat }
import ./day { Day }
import ./levels { Level }
import ./puzzle { Puzzle }
import ./row { Row }
import ./setter { set_puzzle }

// Three beats from Ada send out Cal, Ada, Eli and Ben, which is seats 2, 0, 4 and 1.
pub fn sample_puzzle() -> Puzzle {
  var puzzle = Puzzle([:ada, :ben, :cal, :pip, :eli])
  puzzle.add_day(3, [0], [:length(:in_threes), :start(:on_either(0, 3))])
  puzzle
}

pub fn sample_day() -> Day { sample_puzzle().days[0] }

pub fn filled_row(start: Seat, beats: Beats, order: [Seat]) -> Row {
  var row = Row(sample_day())
  row.choose_start(start)
  row.choose_beats(beats)
  for turn, seat in order { row.write(seat, turn) }
  row
}

pub fn week_on_show(level: Level, week: Int, is_less: Bool) -> Puzzle {
  puzzle = set_puzzle(level, week)
  if is_less { puzzle.without_spares() } else { puzzle }
}
