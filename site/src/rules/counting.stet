// How a ring of children is counted out. Seats are numbered clockwise from 0.
import ./brief { gets_beat, is_counted_out, is_nearest, steps_clockwise }

pub const fewest_beats = 3
pub const most_beats = 12

pub type RingSize = Int where 5 <= it <= 8
pub type Beats = Int where fewest_beats <= it <= most_beats
pub type Seat = Size

pub const all_lengths: List<Beats> = [3, 4, 5, 6, 7, 8, 9, 10, 11, 12]

// The rhyme is said once in each turn, and turn 0 sends the first child out.
pub type Turn = Size

pub fn seat_after(children: RingSize, seat: Seat) -> Seat {
  claim if seat < children { steps_clockwise(children, seat, result) == 1 }

  if seat + 1 < children { seat + 1 } else { 0 }
}

// Returns the nearest child who's still in, looking clockwise and beginning with `from` itself.
pub fn next_in(children: RingSize, out: [Seat], from: Seat) -> Seat {
  require from < children and out.size < children
  claim is_nearest(children, out, from, result)
  claim never panics

  for seat in from..children {
    if not out.has(seat) { return seat }
  }

  for seat in 0..from {
    if not out.has(seat) { return seat }
  }

  proof brief.someone_is_left(children, out)
  panic("nobody is left in the ring")
}

// Returns who gets a beat of the rhyme, where the first is beat 1. Each beat moves on by one child
// who's still in.
pub fn seat_of_beat(children: RingSize, out: [Seat], from: Seat, beat: Int) -> Seat {
  require from < children and out.size < children
  claim terminates
  claim never panics except ["deep recursion"]
  claim result < children and not out.has(result)
  claim if beat >= 1 { gets_beat(children, out, from, beat, result) }

  if beat <= 1 {
    first = next_in(children, out, from)
    proof brief.first_beat(children, out, from, first)
    return first
  }

  previous = seat_of_beat(children, out, from, beat - 1)
  next = next_in(children, out, seat_after(children, previous))
  proof brief.next_beat(children, out, from, beat - 1, previous, next)
  next
}

// Counting begins at the starting child, and resumes just after whoever last stepped out.
pub fn resume_from(children: RingSize, start: Seat, out: [Seat]) -> Seat {
  if out.last() is some(latest) { seat_after(children, latest) } else { start }
}

// Returns the seats in the order that they go out, with the winner last.
pub fn exit_order(children: RingSize, start: Seat, beats: Beats) -> List<Seat> {
  require start < children
  claim terminates
  claim never panics except ["deep recursion"]
  claim result.size == children
  claim is_counted_out(children, start, beats, result)
  claim every turn, seat in result {
    seat
      == seat_of_beat(children, result[..turn], resume_from(children, start, result[..turn]), beats)
  }

  // Nobody goes out twice, and nobody goes out who wasn't in the ring.
  claim every turn, seat in result { seat < children and not result[..turn].has(seat) }

  var out = List<Seat>()
  for _ in 0..children {
    out.push(seat_of_beat(children, out, resume_from(children, start, out), beats))
  }

  out
}
