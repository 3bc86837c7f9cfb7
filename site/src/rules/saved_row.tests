import ./samples { filled_row, sample_day }
import ./verdict { judge }

test "a row comes back as it was saved" {
  var row = filled_row(1, 7, [2, 4])
  row.cross_off(9)
  expect SavedRow.of(row).restore(sample_day()) == row
}

test "strangers, repeats and changes to what's printed are left out" {
  row = SavedRow { exits: [0, 9, 1, 1, 4, 0], start: 5 }.restore(sample_day())
  expect row.exits == [2, none, none, 1, 3] and row.start is none
}

test "whatever was saved, the row can be marked" (saved: SavedRow) {
  _ = judge(sample_day(), saved.restore(sample_day()))
}
