// Gives the reason for a hint.
import ../rules/counting { Beats }
import ../rules/crosses { Cross }
import ../rules/hints { Hint }
import ../rules/puzzle { Puzzle }
import ./names { ordinal, weekday }
import ./quotes { cite, longest_citation }
import ./squares { name_game }

pub const longest_hint = "To send Mei out 2nd, 12 beats would have to start on Mei. But {longest_citation} So it can’t be 12."
pub const longest_solving_hint = "Counting on after Mei, beat 12 lands on Mei, who’s out 2nd."

pub fn explain(hint: Hint, puzzle: Puzzle, today: Size) -> Text {
  day = puzzle.days[today]
  names = day.answer.order.map(seat => "{puzzle.name(seat)}")
  printed_exit = "{names[day.shown[0]]} out {ordinal(day.shown[0])}"
  match hint {
    :wrong_beats(beats) => "It wasn’t {beats} beats, so that’s crossed off."
    :wrong_start(seat) => "It didn’t start on {puzzle.name(seat)}, so that’s rubbed out."
    :wrong_exit(seat, turn) =>
      "{puzzle.name(seat)} wasn’t out {ordinal(turn)}, so that’s rubbed out."
    :wrong_cross(cross) =>
      "You crossed off {name_cross(puzzle, cross)} too soon. Nothing rules it out."
    :against_length_gossip(scrap, lengths) =>
      "{cite(puzzle, today, scrap)} So it can’t be {either(lengths)}."
    :against_start_gossip(scrap, starts) => {
      starters = starts.map(seat => "{puzzle.name(seat)}")
      "{cite(puzzle, today, scrap)} So it didn’t start on {any_of(starters)}."
    }
    :against_crosses(lengths) =>
      "No game that’s left sends {printed_exit} with {either(lengths)} beats."
    :against_exits(lengths) => "Once {names[0]} is out, the last beat has to land on {names[1]}. So it can’t be {either(lengths)}."
    :against_count(game) => {
      scrap = day.scrap_against(game) else panic("only the answer fits the clues")
      supposing = "To send {printed_exit}, {game.beats} beats would have to start on {puzzle.name(game.start)}."
      "{supposing} But {cite(puzzle, today, scrap)} So it can’t be {game.beats}."
    }
    :beats(beats) => "Only one length is left: {beats} beats."
    :start(seat) =>
      "To send {printed_exit}, {day.answer.beats} beats have to start on {puzzle.name(seat)}."
    :exit(_, turn) => {
      from = if turn == 0 {
        "from {puzzle.name(day.answer.start)}"
      } else {
        "on after {names[turn - 1]}"
      }

      "Counting {from}, beat {day.answer.beats} lands on {names[turn]}, who’s out {ordinal(turn)}."
    }
  }
}

// Says why there's no hint yet.
pub fn explain_wait(yesterday: Size) -> Text {
  "This gossip mentions {weekday(yesterday)}, so solve that row first."
}

fn name_cross(puzzle: Puzzle, cross: Cross) -> Text {
  match cross {
    :length(beats) => "{beats}"
    :start(seat) => "starting on {puzzle.name(seat)}"
    :square(seat, beats) => name_game(puzzle, seat, beats)
  }
}

fn either(lengths: [Beats]) -> Text { any_of(lengths.map(beats => "{beats}")) }

fn any_of(words: [Text]) -> Text {
  last = words.size - 1
  if last == 0 { words[0] } else { "{words[..last].join(", ")} or {words[last]}" }
}
