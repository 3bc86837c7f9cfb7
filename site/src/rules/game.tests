expect play(5, 0, 3).winner() == 3
expect play(5, 0, 3).turn_of(4) == 2
expect all_games(6).size == 60

test "every rhyme can be rigged for every child of every ring" {
  children = each(5..=8)
  for winner in 0..children {
    for beats in all_lengths { expect rig(children, beats, winner).order.last() == winner }
  }
}
