test "every day has a few exits and a few scraps, which only the rigged game fits" (
  level: Level,
  week: Int,
) {
  set_time_limit(120s)
  puzzle = set_puzzle(level, week)
  expect Set.of(puzzle.ring).size == level.children
  expect puzzle.days.size == [3, 4, 5][Int(level)]
  for day in puzzle.days {
    expect 1 <= day.shown.size <= 2 and day.shown.all(turn => turn < puzzle.size - 1)
    expect not day.gossip.is_empty()
    expect all_games(puzzle.size).filter(game => day.fits(game, day.yesterday)) == [day.answer]
    expect puzzle.name(day.answer.winner()) == "Pip"
  }
}

test "a week is the same each time, and differs from the next" {
  expect set_puzzle(:juniors, 7) == set_puzzle(:juniors, 7)
  expect set_puzzle(:juniors, 7) != set_puzzle(:juniors, 8)
}
