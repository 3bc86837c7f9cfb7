// The brief's rule for counting out, which the claims hold the code to. It imports none of that
// code, so that one slip can't change both.
part proofs/brief

pub spec fn steps_clockwise(children: Int, from: Int, to: Int) -> Int {
  if to >= from { to - from } else { to - from + children }
}

// Returns the seat that's some steps clockwise from another, going at most once round.
pub spec fn seat_along(children: Int, from: Int, steps: Int) -> Int {
  if from + steps < children { from + steps } else { from + steps - children }
}

spec fn is_out(out: [Size], seat: Int) -> Bool {
  any gone in out { gone == seat }
}

// Of the first `places` children clockwise from a seat, how many are still in.
pub spec fn still_in(children: Int, out: [Size], from: Int, places: Int) -> Int {
  range_list(0, places).count(steps => not is_out(out, seat_along(children, from, steps)))
}

// The beats are dealt clockwise to those who are still in, and go round again once each has had
// one.
pub spec fn gets_beat(children: Int, out: [Size], from: Int, beat: Int, seat: Int) -> Bool {
  ahead = still_in(children, out, from, steps_clockwise(children, from, seat))
  lap = still_in(children, out, from, children)
  0 <= seat < children and not is_out(out, seat) and lap > 0 and (beat - 1) % lap == ahead
}

// The first count begins on the starting child, and each later one beside whoever has just left.
pub spec fn count_begins(children: Int, start: Int, order: [Size], turn: Int) -> Int {
  if turn == 0 { start } else { seat_along(children, order[turn - 1], 1) }
}

// Whether this is the order that a start and a length produce.
pub spec fn is_counted_out(children: Int, start: Int, beats: Int, order: [Size]) -> Bool {
  order.size == children and every turn, seat in order {
    gets_beat(children, order[..turn], count_begins(children, start, order, turn), beats, seat)
  }
}

// Whether a child is the first who's still in, looking clockwise from a seat.
pub spec fn is_nearest(children: Int, out: [Size], from: Int, seat: Int) -> Bool {
  0 <= seat < children and not is_out(out, seat) and every other in 0..children {
    if steps_clockwise(children, from, other) < steps_clockwise(children, from, seat) {
      is_out(out, other)
    }
  }
}

// Whether each child of one list stands some seats clockwise from their match in the other.
pub spec fn is_turned(children: Int, seats: Int, order: [Size], turned: [Size]) -> Bool {
  turned.size == order.size and every i, seat in order {
    seat < children and turned[i] == seat_along(children, seat, seats)
  }
}
