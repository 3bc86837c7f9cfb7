import ../rules/samples { filled_row, sample_puzzle }

test "a row that counts out properly is told the scrap that it breaks, and not one that it keeps" {
  expect caption(sample_puzzle(), 0, filled_row(1, 12, [2, 1, 0, 4]), 4)
    == "That counts out properly, but Ada says, “It started on me or on Pip. Not telling which!”"
}

test "a solved row is named by its own day" {
  var puzzle = sample_puzzle()
  puzzle.add_day(6, [0], [])
  var row = Row(puzzle.days[1])
  row.choose_start(0)
  row.choose_beats(6)
  for turn, seat in [0, 2, 1, 4] { row.write(seat, turn) }
  expect caption(puzzle, 1, row, 4) == "Tuesday is solved! It was rigged with 6 beats from Ada."
}

test "an unfinished row is told what it lacks" {
  var row = filled_row(0, 3, [2, 0])
  expect caption(sample_puzzle(), 0, row, 3)
    == "Fill in the earlier exits to see where the beats fall."
  expect caption(sample_puzzle(), 0, row, 4) == "Pip wins, as ever. But the row still has a blank."
  row.choose_beats(none)
  expect caption(sample_puzzle(), 0, row, 4) == "Pip wins, as ever. But how many beats did it take?"
}
