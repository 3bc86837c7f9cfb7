import ./game { all_games }

fn games_that_fit(day: Day) -> List<Game> {
  all_games(day.answer.children).filter(game => day.fits(game, day.yesterday))
}

test "with nothing shown and nothing proposed, gossip alone singles out any game" {
  for answer in all_games(5) {
    expect games_that_fit(settle(answer, none, [], [])) == [answer]
  }
}

test "two games with the same first exit and the same winner are told apart" {
  (answer, rival) = (play(5, 0, 3), play(5, 1, 12))
  expect answer.order[0] == rival.order[0] and answer.winner() == rival.winner()
  expect not settle(answer, none, [0, 4], []).fits(rival, none)
}

test "a lie is dropped, and nothing is added to gossip that's enough" {
  // The first two exits leave 3, 7 and 11 beats.
  day = settle(play(5, 0, 3), none, [0, 1], [:length(:even), :length(:fewer_than(6))])
  expect day.gossip == [:length(:fewer_than(6))]
}

// The first two exits leave 3, 7 and 11 beats.
fn thinned(proposed: [Scrap]) -> Day {
  settle(play(5, 0, 3), none, [0, 1], proposed).without_spares()
}

test "a scrap that the exits make spare is put away, and one that's needed keeps its position" {
  day = thinned([:length(:odd), :length(:fewer_than(6))])
  expect day.gossip == [:length(:fewer_than(6))]
  expect day.positions == [1] and day.scraps_put_away == 1
  expect day.without_spares() == day
}

test "of two scraps that would each do, the later stays, even if they're the same" {
  later = each(Scrap.length(:in_threes), Scrap.length(:fewer_than(6)))
  day = thinned([:length(:fewer_than(6)), later])
  expect day.gossip == [later] and day.positions == [1]
}

test "a day that its exits settle needs no gossip, whether or not it had any" {
  proposed: List<Scrap> = if each(false, true) { [:length(:odd)] } else { [] }
  day = settle(play(5, 0, 3), none, [0, 1, 2, 3], proposed).without_spares()
  expect day.gossip == [] and day.scraps_put_away == proposed.size
}
