// Marks a row by counting it out and holding it to the clues, without looking up the answer.
import ./brief { is_counted_out }
import ./counting { Seat, Turn }
import ./day { Day }
import ./game { Game, play }
import ./row { Row }

pub type Verdict = unfinished | miscounted(Turn) | contradicted | solved

// Returns the game that a row's start and length would play, once nothing in the row is blank.
pub fn completed_game(day: Day, row: Row) -> Game? {
  if row.exits.has(none) { return none }
  play(day.answer.children, try row.start, try row.beats)
}

pub fn judge(day: Day, row: Row) -> Verdict {
  require row.exits.size == day.answer.children

  // A solved row is exactly the order that its own start and length produce.
  claim if result is :solved {
    row.start is some(start)
      and row.beats is some(beats)
      and every turn, seat in play(day.answer.children, start, beats).order {
        row.exits[turn] == seat
      }
  }

  // That's so by the brief's rule too, and not only by the page's own way of counting.
  claim if result is :solved {
    row.start is some(start) and row.beats is some(beats) and any order: List<Seat> {
      is_counted_out(row.exits.size, start, beats, order)
        and every turn, seat in order { row.exits[turn] == seat }
    }
  }

  // The right answer is never turned down, and nothing else is ever accepted.
  claim (result is :solved)
    == (row.start == day.answer.start
      and row.beats == day.answer.beats
      and every turn, seat in day.answer.order { row.exits[turn] == seat })

  // A row is marked as soon as it has no blank.
  claim (result is :unfinished) == (row.start is none or row.beats is none or row.exits.has(none))

  // The hand stops at the first exit that's miscounted, and a row that has one is told so.
  claim if not row.exits.has(none) and row.start is some(start) and row.beats is some(beats) {
    order = play(day.answer.children, start, beats).order
    if result is :miscounted(wrong) {
      wrong < order.size
        and row.exits[wrong] != order[wrong]
        and every turn in 0..wrong { row.exits[turn] == order[turn] }
    } else {
      every turn, seat in order { row.exits[turn] == seat }
    }
  }

  game = completed_game(day, row) else return :unfinished
  for turn, seat in game.order {
    if row.exits[turn] != seat { return :miscounted(turn) }
  }

  if day.fits(game, day.yesterday) { :solved } else { :contradicted }
}

// Less gossip never solves a row, unsolves one or lets a wrong one through.
pub proof fn spares_change_no_verdict(day: Day, row: Row) {
  require row.exits.size == day.answer.children
  claim if day.without_spares() returns less
      and judge(day, row) returns before
      and judge(less, row) returns after {
    after == before
  }
}
