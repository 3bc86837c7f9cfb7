// A puzzle is a week of games, all played in the same ring.
import ./children { Child, smallest }
import ./counting { Beats, RingSize, Seat, Turn }
import ./day { Day, settle }
import ./game { Game, rig }
import ./gossip { Scrap }

pub type Puzzle {
  pub readonly size: RingSize,
  pub readonly ring: List<Child>,
  pub readonly days: List<Day>,
}
  claim @ring.size == @size
  claim every day in @days { day.answer.children == @size }

  // The smallest child wins every game.
  claim every day in @days { @ring.get(day.answer.winner()) == smallest }

  // Gossip about yesterday is about the row above.
  claim every i, day in @days {
    day.yesterday == if i == 0 { none } else { some(@days[i - 1].answer) }
  }

pub fn Puzzle.new(take ring: List<Child>) -> Puzzle {
  size = RingSize.of(ring.size) else panic("a ring has five to eight children")
  Puzzle { size, ring, days: [] }
}

// Returns the game that the smallest child wins with a rhyme of this length.
pub fn Puzzle.rigged(self, beats: Beats) -> Game {
  seat = @ring.find(smallest) else panic("the smallest child isn't in the ring")
  rig(@size, beats, seat)
}

pub fn Puzzle.latest_game(self) -> Game? { @days.last()?.answer }

pub fn Puzzle.add_day(edit self, beats: Beats, shown: List<Turn>, proposed: [Scrap]) {
  day = settle(@rigged(beats), @latest_game(), shown, proposed)
  @days.push(day)
}

pub fn Puzzle.without_spares(self) -> Puzzle {
  claim result.ring == @ring and result.days.size == @days.size
  claim every i, day in @days { result.days[i] == day.without_spares() }

  Puzzle { ..self, days: @days.map(day => day.without_spares()) }
}

pub fn Puzzle.name(self, seat: Seat) -> Str { @ring[seat].label }

// Each day's clues single out its answer once yesterday's is known. It follows, a day at a time,
// that the whole table has just one solution.
pub proof fn has_one_solution(puzzle: Puzzle, guesses: [Game], today: Size) {
  require today < guesses.size and guesses.size == puzzle.days.size
  require every i, guess in guesses {
    guess.children == puzzle.size
      and puzzle.days[i].fits(guess, if i == 0 { none } else { some(guesses[i - 1]) })
  }

  claim guesses[today] == puzzle.days[today].answer

  if today > 0 { has_one_solution(puzzle, guesses, today - 1) }
}
