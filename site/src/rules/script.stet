// The beats of a game, one by one, for the hand to act out.
import ./counting { Seat, Turn, resume_from, seat_of_beat }
import ./game { Game }

// `number` counts from 1 in each turn. `seats_turned` is how far the hand has swung from seat 0,
// counting whole laps, so that it never has to swing back.
pub data Beat { turn: Turn, number: Int, seat: Seat, seats_turned: Int }

pub fn script(game: Game) -> List<Beat> {
  var beats = List<Beat>()
  var seats_turned: Int = game.start
  for turn in 0..game.children - 1 {
    for number in 1..=game.beats {
      seat = pointed_at(game, turn, number)
      seats_turned += (seat - seats_turned).floor_mod(game.children)
      beats.push(Beat { turn, number, seat, seats_turned })
    }
  }

  beats
}

fn pointed_at(game: Game, turn: Turn, number: Int) -> Seat {
  require turn < game.children

  // The hand never points at a child who's out, and it ends each rhyme on the one who goes next.
  claim not game.order[..turn].has(result)
  claim if number == game.beats { result == game.order[turn] }

  out = game.order[..turn]
  seat_of_beat(game.children, out, resume_from(game.children, game.start, out), number)
}
