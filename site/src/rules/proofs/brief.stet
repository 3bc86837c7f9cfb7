// What follows from the brief's rule.
part of brief

// A longer stretch of the ring has more children in it, unless all that it adds are out.
proof fn stretch(children: Int, out: [Size], from: Int, near: Int, far: Int) {
  require 0 <= near <= far
  decreases far
  claim 0 <= still_in(children, out, from, near) <= still_in(children, out, from, far)
  claim (still_in(children, out, from, near) == still_in(children, out, from, far))
    == every steps in near..far { is_out(out, seat_along(children, from, steps)) }
  claim still_in(children, out, from, far) - still_in(children, out, from, near) <= far - near

  if near < far { stretch(children, out, from, near, far - 1) }
}

pub proof fn first_beat(children: Int, out: [Size], from: Int, seat: Int) {
  require 0 <= from < children and is_nearest(children, out, from, seat)
  claim gets_beat(children, out, from, 1, seat)

  place = steps_clockwise(children, from, seat)
  stretch(children, out, from, 0, place)
}

proof fn remainder_moves_on(number: Int, lap: Int) {
  require number >= 1 and lap > 0
  claim number % lap == if (number - 1) % lap + 1 == lap { 0 } else { (number - 1) % lap + 1 }
}

pub proof fn next_beat(children: Int, out: [Size], from: Int, beat: Int, seat: Int, next: Int) {
  require 0 <= from < children and beat >= 1 and gets_beat(children, out, from, beat, seat)
  require is_nearest(children, out, seat_along(children, seat, 1), next)
  claim gets_beat(children, out, from, beat + 1, next)

  (here, there) = (steps_clockwise(children, from, seat), steps_clockwise(children, from, next))
  remainder_moves_on(beat, still_in(children, out, from, children))
  if here < there {
    stretch(children, out, from, here + 1, there)
  } else {
    stretch(children, out, from, here + 1, children)
    stretch(children, out, from, 0, there)
  }
}

pub proof fn one_child_gets_a_beat(
  children: Int,
  out: [Size],
  from: Int,
  beat: Int,
  one: Int,
  other: Int,
) {
  require 0 <= from < children
  require gets_beat(children, out, from, beat, one) and gets_beat(children, out, from, beat, other)
  claim one == other
}

// The rule leaves no choice, so two orders that keep it agree for any number of turns.
pub proof fn one_order_is_counted_out(
  children: Int,
  start: Int,
  beats: Int,
  one: [Size],
  other: [Size],
  turns: Int,
) {
  require 0 <= start < children and 0 <= turns <= children
  require is_counted_out(children, start, beats, one)
    and is_counted_out(children, start, beats, other)
  claim one[..turns] == other[..turns]

  if turns > 0 {
    turn = turns - 1
    one_order_is_counted_out(children, start, beats, one, other, turn)
    from = count_begins(children, start, one, turn)
    one_child_gets_a_beat(children, one[..turn], from, beats, one[turn], other[turn])
  }
}

// Turning the whole ring by some seats doesn't change how many in a stretch of it are still in.
proof fn turned_stretch(
  children: Int,
  seats: Int,
  out: [Size],
  turned: [Size],
  from: Int,
  places: Int,
) {
  require 0 <= seats < children and 0 <= from < children and 0 <= places <= children
  require is_turned(children, seats, out, turned)
  claim still_in(children, turned, seat_along(children, from, seats), places)
    == still_in(children, out, from, places)
}

// Moving the start round by some seats moves every exit round by as many.
pub proof fn exits_turn_with_the_start(
  children: Int,
  seats: Int,
  start: Int,
  beats: Int,
  order: [Size],
  turned: [Size],
  turns: Int,
) {
  require 0 <= seats < children and 0 <= start < children and 0 <= turns <= children
  require is_counted_out(children, start, beats, order)
  require is_counted_out(children, seat_along(children, start, seats), beats, turned)
  claim is_turned(children, seats, order[..turns], turned[..turns])

  if turns > 0 {
    turn = turns - 1
    exits_turn_with_the_start(children, seats, start, beats, order, turned, turn)
    from = count_begins(children, start, order, turn)
    moved = seat_along(children, order[turn], seats)
    turned_stretch(children, seats, order[..turn], turned[..turn], from, children)
    turned_stretch(
      children,
      seats,
      order[..turn],
      turned[..turn],
      from,
      steps_clockwise(children, from, order[turn]),
    )
    one_child_gets_a_beat(
      children,
      turned[..turn],
      seat_along(children, from, seats),
      beats,
      turned[turn],
      moved,
    )
  }
}

pub proof fn someone_is_left(children: Size, out: [Size]) {
  require out.size < children
  claim any seat in 0..children { not out.has(seat) }

  if every seat in 0..children { out.has(seat) } {
    pigeonhole_in_range(
      range_list(0, children),
      seat => out.find_where(gone => gone == seat) else 0,
      0,
      out.size,
    )
  }
}
