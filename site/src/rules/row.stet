// One row of the table, as the player has filled it in so far.
import ./counting { Beats, Seat, Turn, all_lengths }
import ./crosses { Cross }
import ./day { Day }
import ./game { Game }

// `exits` has who's written down for each turn, and `printed` has those that came with the puzzle.
pub type Row {
  pub readonly printed: List<Seat?>,
  pub readonly exits: List<Seat?>,
  pub readonly start: Seat? = none,
  pub readonly beats: Beats? = none,
  pub readonly crosses: Set<Cross> = Set(),
}
  // What's printed is never lost.
  claim @exits.size == @printed.size
  claim every turn, seat in @printed { seat is none or @exits[turn] == seat }

  // Nobody is written down as going out twice.
  claim every a, one in @exits {
    every b, other in @exits { a == b or one is none or one != other }
  }

  // Nothing is both chosen and crossed off.
  claim if @beats is some(beats) { not @crosses.has(:length(beats)) }
  claim if @start is some(start) { not @crosses.has(:start(start)) }
  claim if @start is some(start) and @beats is some(beats) {
    not @crosses.has(:square(start, beats))
  }

// Whether the row prints the winner and the exits that the day's clues rely on, and no others.
pub spec fn Row.is_printed_for(self, day: Day) -> Bool {
  @printed.size == day.answer.children and every turn, seat in day.answer.order {
    is_given = day.shown.has(turn) or seat == day.answer.winner()
    if is_given { @printed[turn] == seat } else { @printed[turn] is none }
  }
}

pub fn Row.new(day: Day) -> Row {
  claim result.is_printed_for(day) and result.exits == result.printed
  claim result.start is none and result.beats is none and result.crosses.is_empty()

  order = day.answer.order
  printed = List.filled_by(order.size, turn => {
    if day.shown.has(turn) or turn == order.size - 1 { some(order[turn]) } else { none }
  })

  Row { printed, exits: printed }
}

// A player never has to guess. What a row prints is enough with the gossip, even without the crown.
pub proof fn prints_enough(day: Day, row: Row, guess: Game) {
  require day.has_foothold() and row.is_printed_for(day) and guess.children == day.answer.children
  require every turn in 0..guess.children - 1 {
    row.printed[turn] is none or row.printed[turn] == guess.order[turn]
  }

  require every scrap in day.gossip { scrap.is_true(guess, day.yesterday) }
  claim guess == day.answer
}

pub fn Row.turn_of(self, seat: Seat) -> Turn? { @exits.find(seat) }

pub fn Row.is_printed(self, seat: Seat) -> Bool {
  claim result == any exit in @printed { exit == seat }

  @printed.has(seat)
}

pub fn Row.can_write(self, seat: Seat, turn: Turn) -> Bool {
  not @is_printed(seat) and @printed[turn] is none
}

// Whether an exit agrees with those that are printed.
pub fn Row.can_be_out(self, seat: Seat, turn: Turn) -> Bool {
  @printed[turn] == seat or @can_write(seat, turn)
}

spec fn Row.has_same_but_exits(self, other: Row) -> Bool {
  @printed == other.printed
    and @start == other.start
    and @beats == other.beats
    and identical(@crosses, other.crosses)
}

spec fn Row.has_same_exits(self, other: Row) -> Bool {
  @printed == other.printed and @exits == other.exits
}

// Moves a child to a turn, in place of whoever had it. It does nothing if either is printed.
pub fn Row.write(edit self, seat: Seat, turn: Turn) {
  require turn < @exits.size
  claim @has_same_but_exits(old self)
  claim @is_printed(seat) or @printed[turn] is not none or @exits[turn] == seat
  claim if @printed.has(seat) or @printed[turn] is not none { @exits == old @exits }

  // The child leaves their old turn, and everyone else stays put.
  claim if not @printed.has(seat) and @printed[turn] is none {
    every other, was in old @exits {
      other == turn or @exits[other] == if was == seat { none } else { was }
    }
  }

  if not @can_write(seat, turn) { return }
  @rub_out(seat)
  @exits[turn] = seat
}

pub fn Row.rub_out(edit self, seat: Seat) {
  claim @has_same_but_exits(old self)
  claim @is_printed(seat) or not @exits.has(seat)
  claim every turn, was in old @exits {
    @exits[turn] == if was == seat and not @printed.has(seat) { none } else { was }
  }

  if @is_printed(seat) { return }
  if @turn_of(seat) is some(turn) { @exits[turn] = none }
}

// Whether a number is an allowed length that the player hasn't crossed off.
pub fn Row.allows(self, number: Int) -> Bool {
  Beats.of(number) is some(beats) and not @crosses.has(:length(beats))
}

pub fn Row.is_out(self, start: Seat, beats: Beats) -> Bool {
  claim result == any cross in @crosses { cross.rules_out(start, beats) }

  @crosses.has(:square(start, beats)) or @crosses.has(:start(start)) or @crosses.has(:length(beats))
}

pub fn Row.games_left(self) -> Int {
  starts: List<Seat> = List.filled_by(@exits.size, seat => seat)
  starts.sum(start => all_lengths.count(beats => not @is_out(start, beats)))
}

// Whether the row has a start and a length, and has lost just the crosses that go against them.
spec fn Row.has_chosen(self, was: Row, start: Seat?, beats: Beats?) -> Bool {
  @has_same_exits(was) and @start == start and @beats == beats and every cross: Cross {
    @crosses.has(cross) == (was.crosses.has(cross) and not cross.rules_out(start, beats))
  }
}

// Choosing and crossing off undo each other.
pub fn Row.choose(edit self, start: Seat?, beats: Beats?) {
  claim @has_chosen(old self, start, beats)

  (@start, @beats) = (start, beats)
  @crosses.retain(cross => not cross.rules_out(start, beats))
}

pub fn Row.choose_start(edit self, start: Seat?) {
  claim @has_chosen(old self, start, old @beats)

  @choose(start, @beats)
}

pub fn Row.choose_beats(edit self, beats: Beats?) {
  claim @has_chosen(old self, old @start, beats)

  @choose(@start, beats)
}

// Whether the start and length are as they were, but blank where a new cross falls on them.
spec fn Row.has_given_way(self, was: Row, cross: Cross) -> Bool {
  is_on_square = cross is :square(start, beats) and was.start == start and was.beats == beats
  is_on_start = cross is :start(start) and was.start == start
  is_on_length = cross is :length(beats) and was.beats == beats
  @start == (if is_on_square or is_on_start { none } else { was.start })
    and @beats == (if is_on_square or is_on_length { none } else { was.beats })
}

pub fn Row.cross_off(edit self, cross: Cross) {
  claim @has_same_exits(old self) and @has_given_way(old self, cross)
  claim every other: Cross {
    @crosses.has(other) == ((old @crosses).has(other) or other == cross)
  }

  if cross.rules_out(@start, @beats) {
    if cross is not :length(_) { @start = none }
    if cross is not :start(_) { @beats = none }
  }

  @crosses.add(cross)
}

pub fn Row.toggle_cross(edit self, cross: Cross) {
  claim @has_same_exits(old self) and @has_given_way(old self, cross)
  claim every other: Cross {
    (@crosses.has(other) != (old @crosses).has(other)) == (other == cross)
  }

  if not @crosses.swap_remove(cross) { @cross_off(cross) }
}
