// One row of the table, as the player has filled it in so far.
import ./counting { Beats, Seat, Turn }
import ./day { Day }
import ./game { Game }

// `exits` has who's written down for each turn, and `printed` has those that came with the puzzle.
pub type Row {
  pub readonly printed: List<Seat?>,
  pub readonly exits: List<Seat?>,
  pub start: Seat? = none,
  pub readonly beats: Beats? = none,
  pub readonly crossed_off: Set<Beats> = Set(),
}
  // What's printed is never lost.
  claim @exits.size == @printed.size
  claim every turn, seat in @printed { seat is none or @exits[turn] == seat }

  // Nobody is written down as going out twice.
  claim every a, one in @exits {
    every b, other in @exits { a == b or one is none or one != other }
  }

  // A length is never both chosen and crossed off.
  claim if @beats is some(chosen) { not @crossed_off.has(chosen) }

// Whether the row prints the winner and the exits that the day's clues rely on, and no others.
pub spec fn Row.is_printed_for(self, day: Day) -> Bool {
  @printed.size == day.answer.children and every turn, seat in day.answer.order {
    is_given = day.shown.has(turn) or seat == day.answer.winner()
    if is_given { @printed[turn] == seat } else { @printed[turn] is none }
  }
}

pub fn Row.new(day: Day) -> Row {
  claim result.is_printed_for(day) and result.exits == result.printed
  claim result.start is none and result.beats is none and result.crossed_off.is_empty()

  order = day.answer.order
  printed = List.filled_by(order.size, turn => {
    if day.shown.has(turn) or turn == order.size - 1 { some(order[turn]) } else { none }
  })

  Row { printed, exits: printed }
}

// A player never has to guess. What a row prints is enough with the gossip, even without the crown.
pub proof fn prints_enough(day: Day, row: Row, guess: Game) {
  require day.has_foothold() and row.is_printed_for(day) and guess.children == day.answer.children
  require every turn in 0..guess.children - 1 {
    row.printed[turn] is none or row.printed[turn] == guess.order[turn]
  }

  require every scrap in day.gossip { scrap.is_true(guess, day.yesterday) }
  claim guess == day.answer
}

pub fn Row.turn_of(self, seat: Seat) -> Turn? { @exits.find(seat) }

pub fn Row.is_printed(self, seat: Seat) -> Bool {
  claim result == any exit in @printed { exit == seat }

  @printed.has(seat)
}

pub fn Row.can_write(self, seat: Seat, turn: Turn) -> Bool {
  not @is_printed(seat) and @printed[turn] is none
}

spec fn Row.has_same_but_exits(self, other: Row) -> Bool {
  @printed == other.printed
    and @start == other.start
    and @beats == other.beats
    and identical(@crossed_off, other.crossed_off)
}

spec fn Row.has_same_but_lengths(self, other: Row) -> Bool {
  @printed == other.printed and @exits == other.exits and @start == other.start
}

// Moves a child to a turn, in place of whoever had it. It does nothing if either is printed.
pub fn Row.write(edit self, seat: Seat, turn: Turn) {
  require turn < @exits.size
  claim @has_same_but_exits(old self)
  claim @is_printed(seat) or @printed[turn] is not none or @exits[turn] == seat
  claim if @printed.has(seat) or @printed[turn] is not none { @exits == old @exits }

  // The child leaves their old turn, and everyone else stays put.
  claim if not @printed.has(seat) and @printed[turn] is none {
    every other, was in old @exits {
      other == turn or @exits[other] == if was == seat { none } else { was }
    }
  }

  if not @can_write(seat, turn) { return }
  @rub_out(seat)
  @exits[turn] = seat
}

pub fn Row.rub_out(edit self, seat: Seat) {
  claim @has_same_but_exits(old self)
  claim @is_printed(seat) or not @exits.has(seat)
  claim every turn, was in old @exits {
    @exits[turn] == if was == seat and not @printed.has(seat) { none } else { was }
  }

  if @is_printed(seat) { return }
  if @turn_of(seat) is some(turn) { @exits[turn] = none }
}

// Whether a number is an allowed length that the player hasn't crossed off.
pub fn Row.allows(self, number: Int) -> Bool {
  Beats.of(number) is some(beats) and not @crossed_off.has(beats)
}

// Choosing a length and crossing it off undo each other.
pub fn Row.choose_beats(edit self, beats: Beats?) {
  claim @has_same_but_lengths(old self) and @beats == beats
  claim every length: Beats {
    @crossed_off.has(length) == ((old @crossed_off).has(length) and beats != length)
  }

  @beats = beats
  if beats is some(chosen) { _ = @crossed_off.swap_remove(chosen) }
}

pub fn Row.cross_off(edit self, beats: Beats) {
  claim @has_same_but_lengths(old self)
  claim @beats == if old @beats == beats { none } else { old @beats }
  claim every length: Beats {
    @crossed_off.has(length) == ((old @crossed_off).has(length) or length == beats)
  }

  @crossed_off.add(beats)
  if @beats == beats { @beats = none }
}

pub fn Row.toggle_cross(edit self, beats: Beats) {
  claim @has_same_but_lengths(old self)
  claim @beats == if old @beats == beats and @crossed_off.has(beats) { none } else { old @beats }
  claim every length: Beats {
    (@crossed_off.has(length) != (old @crossed_off).has(length)) == (length == beats)
  }

  if not @crossed_off.swap_remove(beats) { @cross_off(beats) }
}
