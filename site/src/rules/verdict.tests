import ./samples { filled_row, sample_day }

expect judge(sample_day(), filled_row(0, 3, [2, 0, 4, 1])) == :solved
expect judge(sample_day(), filled_row(0, 3, [2, 0, 4])) == :unfinished
expect judge(sample_day(), filled_row(0, 3, [2, 0, 1, 4])) == :miscounted(2)
expect judge(sample_day(), filled_row(1, 3, [2, 0, 4, 1])) == :miscounted(0)

test "a true count with the same first exit and winner is still caught by the gossip" {
  expect judge(sample_day(), filled_row(1, 12, [2, 1, 0, 4])) == :contradicted
}

test "the right order isn't enough without its length" {
  var row = filled_row(0, 3, [2, 0, 4, 1])
  row.choose_beats(none)
  expect judge(sample_day(), row) == :unfinished
}
