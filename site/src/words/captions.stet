// What the page says under the ring.
import ../rules/counting { Turn }
import ../rules/puzzle { Puzzle }
import ../rules/row { Row }
import ../rules/scene { scene_at }
import ../rules/verdict { completed_game, judge }
import ./names { ordinal, weekday }
import ./quotes { cite }

// Gives the verdict on a row that's complete, and otherwise says what to do at this turn.
pub fn caption(puzzle: Puzzle, today: Size, row: Row, turn: Turn) -> Text {
  day = puzzle.days[today]
  game = completed_game(day, row) else return prompt(puzzle, row, turn)
  count = "{game.beats} beats from {puzzle.name(game.start)}"
  match judge(day, row) {
    :unfinished => prompt(puzzle, row, turn)
    :solved => "{weekday(today)} is solved! Pip rigged it with {count}."
    :miscounted(wrong) =>
      "Not quite: {count} would send {puzzle.name(game.order[wrong])} out {ordinal(wrong)}."
    :contradicted => {
      broken = day.scrap_against(game) else panic("a row always has its printed exits")
      "That counts out properly, but {cite(puzzle, today, broken)}"
    }
  }
}

fn prompt(puzzle: Puzzle, row: Row, turn: Turn) -> Text {
  if turn == puzzle.size - 1 {
    return "Pip wins, as ever. Fill in the row’s blanks to show how."
  }

  opening = if scene_at(puzzle.size, row, turn).first_beat is some(seat) {
    "Beat 1 falls on {puzzle.name(seat)}."
  } else if turn == 0 {
    "Choose a start to see where the beats fall."
  } else {
    "Fill in the earlier exits to see where the beats fall."
  }

  if row.printed[turn] is some(seat) {
    "{opening} The last beat has to land on {puzzle.name(seat)}, who was out {ordinal(turn)}."
  } else {
    "{opening} Tap whoever was out {ordinal(turn)}."
  }
}
