import ./samples { filled_row, sample_day }

expect Row(sample_day()).exits == [2, none, none, none, 3]

test "writing a child again moves them, and pushes out whoever had the turn" {
  var row = Row(sample_day())
  row.write(0, 1)
  row.write(1, 2)
  row.write(0, 2)
  expect row.exits == [2, none, 0, none, 3]
  row.rub_out(0)
  expect row == Row(sample_day())
}

test "what's printed can't be moved, replaced or rubbed out" {
  var row = Row(sample_day())
  row.write(2, 1)
  row.write(0, 0)
  row.rub_out(3)
  expect row == Row(sample_day())
}

test "a length is never both chosen and crossed off" {
  var row = Row(sample_day())
  row.choose_beats(5)
  row.toggle_cross(:length(5))
  expect row.beats is none and row.crosses.has(:length(5))
  row.choose_beats(5)
  expect row.beats == 5 and row.crosses.is_empty()
}

test "a cross blanks just what it falls on, and leaves the exits" {
  (cross, start, beats) = each<(Cross, Seat?, Beats?)>(
    (:start(1), none, 7),
    (:length(7), 1, none),
    (:square(1, 7), none, none),
    (:square(1, 8), 1, 7),
    (:square(2, 7), 1, 7),
  )
  var row = filled_row(1, 7, [2, 4])
  row.cross_off(cross)
  expect row.start == start and row.beats == beats and row.exits == [2, 4, none, none, 3]
}

test "a square's cross is taken back only once the row names both its start and its length" {
  var row = Row(sample_day())
  for cross in [Cross.start(1), :square(1, 7), :square(1, 8)] { row.cross_off(cross) }
  row.choose_start(1)
  expect row.crosses == Set.of([Cross.square(1, 7), :square(1, 8)])
  row.choose_beats(7)
  expect row.crosses == Set.of([Cross.square(1, 8)])
}

test "a game that's out in several ways is counted out once" {
  var row = Row(sample_day())
  var counts: List<Int> = [row.games_left()]
  for cross in [Cross.square(4, 12), :start(4), :length(12), :start(4), :length(12)] {
    row.toggle_cross(cross)
    counts.push(row.games_left())
  }

  expect counts == [50, 49, 40, 36, 45, 49]
}
