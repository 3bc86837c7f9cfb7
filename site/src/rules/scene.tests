import ./day { settle }
import ./game { play }
import ./samples { filled_row, sample_day }

fn chalk(scene: Scene) -> List<List<Int>> { List.filled_by(5, seat => scene.beats_on(5, seat)) }

test "the first count can't be chalked without a start, but the one after a printed exit can" {
  row = Row(sample_day())
  expect chalk(scene_at(5, row, 0)) == [[], [], [], [], []]
  expect opening_turn(5, row) == 1
  expect chalk(scene_at(5, row, 1)) == [[3, 7, 11], [4, 8, 12], [], [1, 5, 9], [2, 6, 10]]
}

test "a count begins on the starting child, and later ones skip those who are out" {
  row = filled_row(0, 3, [2, 0, 4, 1])
  expect chalk(scene_at(5, row, 0)) == [[1, 6, 11], [2, 7, 12], [3, 8], [4, 9], [5, 10]]
  expect scene_at(5, row, 3) == Scene { out: [2, 0, 4], first_beat: 1 }
}

test "a gap stops the count, unless the end of the row shows who was left" {
  var row = Row(sample_day())
  row.write(4, 2)
  expect scene_at(5, row, 3) == Scene { out: [2, 4] }
  row.write(1, 3)
  expect scene_at(5, row, 3) == Scene { out: [0, 2, 4], first_beat: 1 }
}

test "there's nothing to count once only the winner is left" {
  expect scene_at(5, filled_row(0, 3, [2, 0, 4, 1]), 4) == Scene { out: [2, 0, 4, 1] }
}

test "whichever exits of a game are written, the chalk never misleads" {
  children = each(5..=8)
  game = play(children, 2, each(3, 7, 12))
  blank = Row(settle(game, none, [], []))
  for written in 0..(1 << (children - 1)) {
    var row = copy blank
    row.choose_start(game.start)
    for turn, seat in game.order {
      if ((written >> turn) & 1) == 1 { row.write(seat, turn) }
    }

    for turn in 0..children - 1 {
      scene = scene_at(children, row, turn)
      expect scene.out.all(seat => game.order[..turn].has(seat))

      knows_who_is_out = not row.exits[..turn].has(none) or not row.exits[turn..].has(none)
      can_count = knows_who_is_out and (turn == 0 or row.exits[turn - 1] is not none)
      expect (scene.out.size == turn) == knows_who_is_out
      expect (scene.first_beat is not none) == can_count
      expect scene.beats_on(children, game.order[turn]).has(game.beats) == can_count
    }
  }
}
