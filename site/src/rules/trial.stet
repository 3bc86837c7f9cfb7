// A game that the player tries out against the table, without writing it down. The page calls
// it a try, which is a reserved word in Stet.
import ./counting { Beats, Seat, Turn }
import ./crosses { Cross }
import ./day { Day }
import ./game { Game, play }
import ./row { Row }

// `clash` is the turn of the first exit that can't agree with what's printed, if there is one.
pub type Trial { pub readonly game: Game, pub readonly clash: Turn? }
  claim if @clash is some(turn) { turn < @game.children }

// An exit can't agree if the table gives its turn to someone else, or its child another turn.
spec fn can_agree(day: Day, seat: Seat, turn: Turn) -> Bool {
  every given, child in day.answer.order {
    if day.shown.has(given) or child == day.answer.winner() { (given == turn) == (child == seat) }
  }
}

pub fn Trial.new(day: Day, start: Seat, beats: Beats) -> Trial {
  require start < day.answer.children
  claim result.game == play(day.answer.children, start, beats)

  // It stops at the first exit that can't agree, and nowhere else. The gossip has no say.
  claim if result.clash is some(turn) { not can_agree(day, result.game.order[turn], turn) }
  claim every turn, seat in result.game.order[..result.clash else day.answer.children] {
    can_agree(day, seat, turn)
  }

  // The answer is never stopped, so it's never crossed off.
  claim if start == day.answer.start and beats == day.answer.beats { result.clash is none }

  (game, blank) = (play(day.answer.children, start, beats), Row(day))
  for turn, seat in game.order {
    if not blank.can_be_out(seat, turn) { return Trial { game, clash: turn } }
  }

  Trial { game, clash: none }
}

// The turn that the ring is left at. At the last, only the winner is in.
pub fn Trial.last_turn(self) -> Turn { @clash else (@game.children - 1) }

// Returns those who have gone out by the time that it stops.
pub fn Trial.exits(self) -> List<Seat> {
  @game.order[..if @clash is some(turn) { turn + 1 } else { @game.children - 1 }]
}

// Puts a game that fits the table in its day's row, in place of whatever was written there.
pub fn Trial.write_in(self, edit row: Row) {
  require row.exits.size == @game.children
  claim row.printed == old row.printed and row.start == @game.start and row.beats == @game.beats
  claim every day: Day {
    if row.is_printed_for(day) and every turn, seat in @game.order { can_agree(day, seat, turn) } {
      every turn, seat in @game.order { row.exits[turn] == seat }
    }
  }

  // It makes no cross, and takes back none but those on its own game.
  claim every cross: Cross {
    row.crosses.has(cross)
      == ((old row.crosses).has(cross) and not cross.rules_out(@game.start, @game.beats))
  }

  for turn, seat in @game.order { row.write(seat, turn) }
  row.choose(@game.start, @game.beats)
}
