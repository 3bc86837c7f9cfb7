// One game of counting out, and how to rig it.
import ./brief { is_counted_out, steps_clockwise }
import ./counting { Beats, RingSize, Seat, Turn, all_lengths, exit_order }

// Only `play` makes a Game, so its order is always the one that its start and beats produce.
pub type Game {
  pub readonly children: RingSize,
  pub readonly start: Seat,
  pub readonly beats: Beats,
  pub readonly order: List<Seat>,
}
  claim @start < @children and @order.size == @children
  claim @order == exit_order(@children, @start, @beats)
  claim is_counted_out(@children, @start, @beats, @order)

pub fn play(children: RingSize, start: Seat, beats: Beats) -> Game {
  require start < children
  claim result.children == children and result.start == start and result.beats == beats
  claim terminates
  claim never panics except ["deep recursion"]

  Game { children, start, beats, order: exit_order(children, start, beats) }
}

// Whoever counts by the brief's rule gets the same order as the page does.
pub proof fn is_the_only_order(game: Game, order: [Seat]) {
  require is_counted_out(game.children, game.start, game.beats, order)
  claim order == game.order

  brief.one_order_is_counted_out(
    game.children, game.start, game.beats, order, game.order, game.children,
  )
}

// Once the length is known, any one exit gives the start away.
pub proof fn one_exit_fixes_the_start(one: Game, other: Game, turn: Turn) {
  require one.children == other.children and one.beats == other.beats
  require turn < one.children and one.order[turn] == other.order[turn]
  claim one.start == other.start

  seats = steps_clockwise(one.children, one.start, other.start)
  brief.exits_turn_with_the_start(
    one.children, seats, one.start, one.beats, one.order, other.order, one.children,
  )
}

// One exit never rules out a length, since some start sends any child out at any turn.
pub proof fn some_start_gives(children: RingSize, beats: Beats, turn: Turn, seat: Seat) {
  require turn < children and seat < children
  claim any start in 0..children { play(children, start, beats).order[turn] == seat }

  order = play(children, 0, beats).order
  start = steps_clockwise(children, order[turn], seat)
  turned = play(children, start, beats).order
  brief.exits_turn_with_the_start(children, start, 0, beats, order, turned, children)
}

pub fn Game.winner(self) -> Seat {
  claim @order.last() == result

  @order[@children - 1]
}

// A child's turn is the number of children who go out before them.
pub fn Game.turn_of(self, seat: Seat) -> Turn { @order.find(seat) else @order.size }

pub fn Game.is_counted_like(self, other: Game) -> Bool {
  @start == other.start and @beats == other.beats
}

// Returns the game for every allowed start and length.
pub fn all_games(children: RingSize) -> List<Game> {
  claim every start in 0..children {
    every beats: Beats { result.has(play(children, start, beats)) }
  }

  claim every game in result { game.children == children }

  all_lengths.flat_map(beats => List.filled_by(children, start => play(children, start, beats)))
}

// Moving the start round by one seat moves the winner round by one too, so any rhyme can be rigged
// for any child.
pub fn rig(children: RingSize, beats: Beats, winner: Seat) -> Game {
  require winner < children
  claim result.children == children and result.beats == beats and result.winner() == winner
  claim never panics except ["deep recursion"]

  proof some_start_gives(children, beats, children - 1, winner)
  for start in 0..children {
    game = play(children, start, beats)
    if game.winner() == winner { return game }
  }

  panic("no start lets that child win")
}
