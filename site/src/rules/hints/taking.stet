// What taking a hint does to the row and the ring.
part of hints

pub fn Hint.apply(self, edit row: Row) {
  claim row.printed == old row.printed
  claim every answer: Game {
    if is_sound(self, answer) and is_due(self, old row, answer) {
      is_done(self, row) and does_no_harm(old row, row, answer)
    }
  }

  // If the answer is still in the rough book, no hint puts it out.
  claim every answer: Game {
    if is_sound(self, answer)
        and is_due(self, old row, answer)
        and row.is_out(answer.start, answer.beats) {
      (old row).is_out(answer.start, answer.beats)
    }
  }

  match self {
    :wrong_beats(beats) => row.cross_off(:length(beats))
    :wrong_start(_) => row.choose_start(none)
    :wrong_exit(seat, _) => row.rub_out(seat)
    :wrong_cross(cross) => row.toggle_cross(cross)
    :against_length_gossip(_, lengths)
      | :against_crosses(lengths)
      | :against_exits(lengths) => for beats in lengths { row.cross_off(:length(beats)) }
    :against_start_gossip(_, starts) => for seat in starts { row.cross_off(:start(seat)) }
    :against_count(game) => row.cross_off(:length(game.beats))
    :beats(beats) => row.choose_beats(beats)
    :start(seat) => row.choose_start(seat)
    :exit(seat, turn) => row.write(seat, turn)
  }
}

// Returns the count that shows why the hint is right, if one does.
pub fn Hint.turn_to_show(self) -> Turn? {
  match self {
    :start(_) => 0
    :against_exits(_) => 1
    :exit(_, turn) => turn
    else => none
  }
}
