import ./samples { filled_row, sample_day }
import ./verdict { judge }

test "a row comes back as it was saved" {
  var row = filled_row(1, 7, [2, 4])
  for cross in [Cross.length(9), :start(4), :square(1, 8), :square(4, 9)] { row.cross_off(cross) }
  expect SavedRow.of(row).restore(sample_day()) == row
}

test "strangers, repeats and changes to what's printed are left out" {
  row = SavedRow { exits: [0, 9, 1, 1, 4, 0], start: 5 }.restore(sample_day())
  expect row.exits == [2, none, none, 1, 3] and row.start is none
}

test "whatever was saved, the row can be marked" (saved: SavedRow) {
  _ = judge(sample_day(), saved.restore(sample_day()))
}

test "crosses on strangers are left out, and so are those on what's chosen" {
  saved = SavedRow {
    start: 1,
    beats: 7,
    crossed_off: [7, 8],
    crossed_starts: [1, 2, 5],
    crossed_squares: [(1, 7), (1, 8), (5, 3)],
  }

  row = saved.restore(sample_day())
  expect row.start == 1 and row.beats == 7
  expect row.crosses == Set.of([Cross.length(8), :start(2), :square(1, 8)])
}
