import ./game { play }

test "the hand goes clockwise, past those who are out" {
  beats = script(play(5, 0, 3))
  expect beats.map(beat => beat.seat) == [0, 1, 2, 3, 4, 0, 1, 3, 4, 1, 3, 1]
  expect beats.map(beat => beat.seats_turned) == [0, 1, 2, 3, 4, 5, 6, 8, 9, 11, 13, 16]
}
