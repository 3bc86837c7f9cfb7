// What the rough book says of its squares.
import ../rules/counting { Beats, Seat }
import ../rules/puzzle { Puzzle }
import ../rules/row { Row }

pub fn name_game(puzzle: Puzzle, start: Seat, beats: Beats) -> Text {
  "{beats} beats from {puzzle.name(start)}"
}

pub fn games_left(row: Row) -> Text {
  left = row.games_left()
  if left == 0 { "No games left" } else { "{left.with_noun("game", "games")} left" }
}

// Gives a square's game and its state, for a screen reader.
pub fn describe_square(puzzle: Puzzle, row: Row, start: Seat, beats: Beats) -> Text {
  state = square_state(
    row.crosses.has(:square(start, beats)),
    row.crosses.has(:start(start)),
    row.crosses.has(:length(beats)),
  )
  "{name_game(puzzle, start, beats)}, {state}"
}

table square_state(is_crossed: Bool, is_start_crossed: Bool, is_length_crossed: Bool) -> Str {
  true  | _     | _     => "crossed off"
  false | true  | true  => "out with its start and length"
  false | true  | false => "out with its start"
  false | false | true  => "out with its length"
  false | false | false => "still in"
}
