// What the ring looks like at one turn of a row that may be only partly filled in.
import ./brief { gets_beat }
import ./counting { RingSize, Seat, Turn, most_beats, next_in, seat_after, seat_of_beat }
import ./row { Row }

// `first_beat` is who the turn's count begins on, if the row says enough to tell.
pub data Scene { out: List<Seat>, first_beat: Seat? = none }

pub fn scene_at(children: RingSize, row: Row, turn: Turn) -> Scene {
  out = out_before(children, row, turn)
  if turn == 0 { return Scene { out, first_beat: row.start } }
  if out.size < turn or turn == children - 1 { return Scene { out } }
  latest = row.exits[turn - 1] else return Scene { out }
  Scene { first_beat: next_in(children, out, seat_after(children, latest)), out }
}

// If everyone who's still in has been written down, then the rest must be out.
fn out_before(children: RingSize, row: Row, turn: Turn) -> List<Seat> {
  (earlier, later) = (row.exits[..turn], row.exits[turn..])
  if later.has(none) or not earlier.has(none) { return earlier.filter_map(seat => seat) }
  seats: List<Seat> = List.filled_by(children, seat => seat)
  seats.filter(seat => not later.has(seat))
}

// Returns the beats of the longest rhyme that would land on a child.
pub fn Scene.beats_on(self, children: RingSize, seat: Seat) -> List<Int> {
  claim every beat in result { @first_beat is not none and 1 <= beat <= 12 }
  claim if @first_beat is some(from) {
    every beat in 1..=12 {
      result.has(beat) == gets_beat(children, @out, from, beat, seat)
    }
  }

  from = @first_beat else return []

  // Only one child gets a beat, so it must be the one that the count finds.
  prove every beat in 1..=12 {
    if from < children and @out.size < children and gets_beat(children, @out, from, beat, seat) {
      seat_of_beat(children, @out, from, beat) == seat
    }
  }

  List
    .filled_by(most_beats, i => i + 1)
    .filter(beat => seat_of_beat(children, @out, from, beat) == seat)
}

// Returns the best turn to look at when a row is opened, which is the first that can be counted.
pub fn opening_turn(children: RingSize, row: Row) -> Turn {
  for turn in 0..children - 1 {
    if scene_at(children, row, turn).first_beat is not none { return turn }
  }

  0
}
