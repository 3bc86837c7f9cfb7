// The beats of a game, one by one, for the hand to act out.
import ./brief { count_begins, gets_beat }
import ./counting { Seat, Turn, resume_from, seat_of_beat }
import ./game { Game }

// `number` counts from 1 in each turn. `seats_turned` is how far the hand has swung from seat 0,
// counting whole laps, so that it never has to swing back.
pub data Beat { turn: Turn, number: Int, seat: Seat, seats_turned: Int }

// Whether a beat falls on the child who has it by the brief's rule.
spec fn Beat.is_true_of(self, game: Game) -> Bool {
  @turn < game.children - 1
    and 1 <= @number <= game.beats
    and gets_beat(
      game.children,
      game.order[..@turn],
      count_begins(game.children, game.start, game.order, @turn),
      @number,
      @seat,
    )
}

spec fn Beat.comes_straight_after(self, earlier: Beat, length: Int) -> Bool {
  if earlier.number < length {
    @turn == earlier.turn and @number == earlier.number + 1
  } else {
    @turn == earlier.turn + 1 and @number == 1
  }
}

pub fn script(game: Game) -> List<Beat> {
  // Every beat of every count is played, once and in order, until only the winner is left.
  claim result.first() is some(first) and first.turn == 0 and first.number == 1
  claim every i in 1..result.size { result[i].comes_straight_after(result[i - 1], game.beats) }
  claim result.last() is some(final)
    and final.turn == game.children - 2
    and final.number == game.beats

  // The hand points at the child who has the beat, and on the last beat, that child goes out.
  claim every beat in result { beat.is_true_of(game) }
  claim every beat in result { beat.seats_turned.floor_mod(game.children) == beat.seat }
  claim every beat in result {
    if beat.number == game.beats { game.order.get(beat.turn) == beat.seat }
  }

  // It never swings back, or a whole lap at once.
  claim every i in 1..result.size {
    0 <= result[i].seats_turned - result[i - 1].seats_turned < game.children
  }

  var beats = List<Beat>()
  var seats_turned: Int = game.start
  for turn in 0..game.children - 1 {
    invariant every beat in beats { beat.is_true_of(game) }

    for number in 1..=game.beats {
      seat = pointed_at(game, turn, number)
      proof swing_lands(game.children, seats_turned, seat)
      seats_turned += (seat - seats_turned).floor_mod(game.children)
      beats.push(Beat { turn, number, seat, seats_turned })
    }
  }

  beats
}

fn pointed_at(game: Game, turn: Turn, number: Int) -> Seat {
  require turn < game.children

  // The hand never points at a child who's out, and it ends each rhyme on the one who goes next.
  claim not game.order[..turn].has(result)
  claim if number == game.beats { result == game.order[turn] }

  out = game.order[..turn]
  seat_of_beat(game.children, out, resume_from(game.children, game.start, out), number)
}

proof fn swing_lands(children: Int, from: Int, seat: Int) {
  require 0 <= seat < children
  claim (from + (seat - from).floor_mod(children)).floor_mod(children) == seat
}
