import ./game { play }

// Yesterday's rhyme had 7 beats, and they went out in the order 4, 2, 3, 0, 1.
fn yesterday() -> Game { play(5, 3, 7) }

fn lengths_that_fit(scrap: LengthScrap) -> List<Int> {
  [3, 4, 5, 6, 7, 8, 9, 10, 11, 12].filter(beats => scrap.is_true(beats, yesterday()))
}

fn starts_that_fit(scrap: StartScrap) -> List<Int> {
  [0, 1, 2, 3, 4].filter(start => Scrap.start(scrap).is_true(play(5, start, 3), yesterday()))
}

// Tries each seat or turn on a game whose order is 2, 0, 4, 1, 3.
fn true_for(scrap: fn(Size) -> OrderScrap) -> List<Int> {
  [0, 1, 2, 3, 4].filter(n => scrap(n).is_true(play(5, 0, 3)))
}

test "gossip about the rhyme's length" {
  expect lengths_that_fit(:odd) == [3, 5, 7, 9, 11]
  expect lengths_that_fit(:even) == [4, 6, 8, 10, 12]
  expect lengths_that_fit(:in_threes) == [3, 6, 9, 12]
  expect lengths_that_fit(:more_than(10)) == [11, 12]
  expect lengths_that_fit(:fewer_than(5)) == [3, 4]
  expect lengths_that_fit(:longer_than_yesterday) == [8, 9, 10, 11, 12]
  expect lengths_that_fit(:shorter_than_yesterday) == [3, 4, 5, 6]
  expect lengths_that_fit(:off_yesterday_by(2)) == [5, 9]
}

test "gossip about the starting child" {
  expect starts_that_fit(:not_on(2)) == [0, 1, 3, 4]
  expect starts_that_fit(:beside(0)) == [1, 4]
  expect starts_that_fit(:on_either(1, 3)) == [1, 3]
  expect starts_that_fit(:on_yesterdays_exit(1)) == [2]
  expect starts_that_fit(:among_yesterdays_first(2)) == [2, 4]
}

test "gossip about the order" {
  expect true_for(seat => :before(seat, 4)) == [0, 2]
  expect true_for(seat => :straight_after(seat, 0)) == [4]
  expect true_for(seat => :outlasted_neighbors(seat)) == [1, 3]
  expect true_for(seat => :among_first(seat, 3)) == [0, 2, 4]
  expect true_for(turn => :starter_out(turn)) == [1]
  expect [0, 1, 2, 3].filter(turn => OrderScrap.side_by_side(turn).is_true(play(5, 0, 3))) == [1]
}

test "nothing is true of the day before the first" {
  scrap: Scrap = each(
    Scrap.length(:longer_than_yesterday),
    Scrap.length(:shorter_than_yesterday),
    Scrap.length(:off_yesterday_by(0)),
    Scrap.start(:on_yesterdays_exit(0)),
    Scrap.start(:among_yesterdays_first(5)),
  )
  expect not scrap.is_true(play(5, 0, 7), none)
}
