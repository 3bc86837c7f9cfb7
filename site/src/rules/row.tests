import ./samples { sample_day }

expect Row(sample_day()).exits == [2, none, none, none, 3]

test "writing a child again moves them, and pushes out whoever had the turn" {
  var row = Row(sample_day())
  row.write(0, 1)
  row.write(1, 2)
  row.write(0, 2)
  expect row.exits == [2, none, 0, none, 3]
  row.rub_out(0)
  expect row == Row(sample_day())
}

test "what's printed can't be moved, replaced or rubbed out" {
  var row = Row(sample_day())
  row.write(2, 1)
  row.write(0, 0)
  row.rub_out(3)
  expect row == Row(sample_day())
}

test "a length is never both chosen and crossed off" {
  var row = Row(sample_day())
  row.choose_beats(5)
  row.toggle_cross(5)
  expect row.beats is none and row.crossed_off.has(5)
  row.choose_beats(5)
  expect row.beats == 5 and row.crossed_off.is_empty()
}
