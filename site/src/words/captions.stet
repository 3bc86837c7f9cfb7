// What the page says under the ring.
import ../rules/counting { Beats, Seat, Turn, seat_of_beat }
import ../rules/puzzle { Puzzle }
import ../rules/row { Row }
import ../rules/scene { scene_at }
import ../rules/trial { Trial }
import ../rules/verdict { completed_game, judge }
import ./names { ordinal, weekday }
import ./quotes { cite, longest_citation }
import ./squares { name_game }

pub const longest_caption = "That counts out properly, but {longest_citation}"

// Gives the verdict on a row that's complete, and otherwise says what to do at this turn.
pub fn caption(puzzle: Puzzle, today: Size, row: Row, turn: Turn) -> Text {
  day = puzzle.days[today]
  game = completed_game(day, row) else return prompt(puzzle, row, turn)
  count = name_game(puzzle, game.start, game.beats)
  match judge(day, row) {
    :unfinished => prompt(puzzle, row, turn)
    :solved => "{weekday(today)} is solved! It was rigged with {count}."
    :miscounted(wrong) =>
      "Not quite: {count} would send {puzzle.name(game.order[wrong])} out {ordinal(wrong)}."
    :contradicted => {
      broken = day.scrap_against(game) else panic("a row always has its printed exits")
      "That counts out properly, but {cite(puzzle, today, broken)}"
    }
  }
}

pub fn trial_result(puzzle: Puzzle, trial: Trial) -> Text {
  turn = trial.clash else return "That fits the table. Does it fit the gossip?"
  tell_clash(puzzle, trial.game.beats, trial.game.order[turn], turn)
}

fn tell_clash(puzzle: Puzzle, beats: Beats, seat: Seat, turn: Turn) -> Text {
  "Beat {beats} lands on {puzzle.name(seat)}, who wasn’t out {ordinal(turn)}."
}

fn prompt(puzzle: Puzzle, row: Row, turn: Turn) -> Text {
  if turn == puzzle.size - 1 { return "Pip wins, as ever. {whats_missing(row)}" }

  if turn == 0 and row.start is none { return "Tap a child to try starting the rhyme on them." }
  scene = scene_at(puzzle.size, row, turn)
  first = scene.first_beat else return "Fill in the earlier exits to see where the beats fall."

  if row.beats is some(beats) {
    last = seat_of_beat(puzzle.size, scene.out, first, beats)
    if not row.can_be_out(last, turn) {
      clash = tell_clash(puzzle, beats, last, turn)
      return "{clash} Try another {if turn == 0 { "start or length" } else { "start, length or earlier exit" }}."
    }
  }

  request = if row.printed[turn] is some(seat) {
    "The table says {puzzle.name(seat)} was out {ordinal(turn)}, so tap {puzzle.name(seat)} to go on."
  } else {
    "The chalk shows where the rest fall. Tap whoever was out {ordinal(turn)}."
  }

  "Beat 1 falls on {puzzle.name(first)}. {request}"
}

fn whats_missing(row: Row) -> Text {
  if row.start is none {
    return "But who did it start on? Go back to “1st out” to try someone."
  }

  if row.beats is none {
    "But how many beats did it take?"
  } else {
    "But the row still has a blank."
  }
}
