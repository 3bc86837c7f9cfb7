// One row of the table, as the player has filled it in so far.
import ./counting { Beats, Seat, Turn }
import ./day { Day }

// `exits` has who's written down for each turn, and `printed` has those that came with the puzzle.
pub type Row {
  pub readonly printed: List<Seat?>,
  pub readonly exits: List<Seat?>,
  pub start: Seat? = none,
  pub beats: Beats? = none,
  pub crossed_off: Set<Beats> = Set(),
}
  // What's printed is never lost.
  claim @exits.size == @printed.size
  claim every turn, seat in @printed { seat is none or @exits[turn] == seat }

  // Nobody is written down as going out twice.
  claim every a, one in @exits {
    every b, other in @exits { a == b or one is none or one != other }
  }

// A new row has the winner, and the exits that the day shows.
pub fn Row.new(day: Day) -> Row {
  order = day.answer.order
  printed = List.filled_by(order.size, turn => {
    if day.shown.has(turn) or turn == order.size - 1 { some(order[turn]) } else { none }
  })

  Row { printed, exits: printed }
}

pub fn Row.turn_of(self, seat: Seat) -> Turn? { @exits.find(seat) }

pub fn Row.is_printed(self, seat: Seat) -> Bool { @printed.has(seat) }

pub fn Row.can_write(self, seat: Seat, turn: Turn) -> Bool {
  not @is_printed(seat) and @printed[turn] is none
}

// Moves a child to a turn, in place of whoever had it. It does nothing if either is printed.
pub fn Row.write(edit self, seat: Seat, turn: Turn) {
  require turn < @exits.size
  claim @printed == old @printed
  claim @is_printed(seat) or @printed[turn] is not none or @exits[turn] == seat

  if not @can_write(seat, turn) { return }
  @rub_out(seat)
  @exits[turn] = seat
}

pub fn Row.rub_out(edit self, seat: Seat) {
  claim @printed == old @printed
  claim @is_printed(seat) or not @exits.has(seat)

  if @is_printed(seat) { return }
  if @turn_of(seat) is some(turn) { @exits[turn] = none }
}

// Whether a number is an allowed length that the player hasn't crossed off.
pub fn Row.allows(self, number: Int) -> Bool {
  Beats.of(number) is some(beats) and not @crossed_off.has(beats)
}

// A length is never both chosen and crossed off, so each of these two undoes the other.
pub fn Row.choose_beats(edit self, beats: Beats?) {
  @beats = beats
  if beats is some(chosen) { _ = @crossed_off.swap_remove(chosen) }
}

pub fn Row.cross_off(edit self, beats: Beats) {
  @crossed_off.add(beats)
  if @beats == beats { @beats = none }
}

pub fn Row.toggle_cross(edit self, beats: Beats) {
  if not @crossed_off.swap_remove(beats) { @cross_off(beats) }
}
