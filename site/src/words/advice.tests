import ../rules/hints { next_hint }
import ../rules/levels { Level, Week }
import ../rules/row { Row }
import ../rules/samples { filled_row, sample_day, sample_puzzle }
import ../rules/saved_row { SavedRow }
import ../rules/setter { set_puzzle }
import ../rules/verdict { judge }

// Takes hints until there are none, by when the row has to be solved.
fn follow_hints(puzzle: Puzzle, today: Size, take row: Row) -> List<Text> {
  var said = List<Text>()
  while next_hint(puzzle.days[today], row) is some(hint) {
    said.push(explain(hint, puzzle, today))
    hint.apply(edit row)
    expect said.size < 40
  }

  expect judge(puzzle.days[today], row) == :solved
  said
}

test "hints reason their way through a blank row" {
  gossip = "Ada says, “It started on me or on Pip. Not telling which!”"
  expect follow_hints(sample_puzzle(), 0, Row(sample_day())) == [
    "Dot says, “The beats went in threes, with none left over.” So it can’t be 4, 5, 7, 8, 10 or 11.",
    "To send Cal out 1st, 6 beats would have to start on Cal. But {gossip} So it can’t be 6.",
    "To send Cal out 1st, 9 beats would have to start on Eli. But {gossip} So it can’t be 9.",
    "To send Cal out 1st, 12 beats would have to start on Ben. But {gossip} So it can’t be 12.",
    "Only one length is left: 3 beats.",
    "To send Cal out 1st, 3 beats have to start on Ada.",
    "Counting on after Cal, beat 3 lands on Ada, who’s out 2nd.",
    "Counting on after Ada, beat 3 lands on Eli, who’s out 3rd.",
    "Counting on after Eli, beat 3 lands on Ben, who’s out 4th.",
  ]
}

test "mistakes are put right first" {
  var row = filled_row(1, 12, [2, 1])
  row.cross_off(3)
  expect follow_hints(sample_puzzle(), 0, row)[..4] == [
    "It wasn’t 12 beats, so that’s crossed off.",
    "It didn’t start on Ben, so that’s rubbed out.",
    "You crossed off 3 too soon. Nothing rules it out.",
    "Ben wasn’t out 2nd, so that’s rubbed out.",
  ]
}

test "hints solve any day, whatever has been written" (
  level: Level,
  week: Week,
  scribbles: SavedRow,
) {
  set_time_limit(120s)
  puzzle = set_puzzle(level, week)
  for today, day in puzzle.days { _ = follow_hints(puzzle, today, scribbles.restore(day)) }
}
