// Puts the page's games and quotes in the reader's terms. They're here, and not in reader.tests,
// because that imports none of the page's code.
import ../rules/game { Game }
import ../rules/puzzle { Puzzle }
import ./quotes { Quote }
import ./reader { Guess, count_out }

pub fn as_guess(puzzle: Puzzle, game: Game) -> Guess {
  count_out(puzzle.ring.map(child => "{child.label}"), puzzle.name(game.start), game.beats)
}

pub fn as_remark(said: Quote, puzzle: Puzzle) -> Text {
  if puzzle.ring.has(said.teller) { "{said.teller.label}: {said.text}" } else { said.text }
}
