// One game of counting out, and how to rig it.
import ./counting { Beats, RingSize, Seat, Turn, exit_order, fewest_beats, most_beats }

// Only `play` makes a Game, so its order is always the one that its start and beats produce.
pub type Game {
  pub readonly children: RingSize,
  pub readonly start: Seat,
  pub readonly beats: Beats,
  pub readonly order: List<Seat>,
}
  claim @start < @children and @order.size == @children
  claim @order == exit_order(@children, @start, @beats)

pub fn play(children: RingSize, start: Seat, beats: Beats) -> Game {
  require start < children
  claim result.children == children and result.start == start and result.beats == beats

  Game { children, start, beats, order: exit_order(children, start, beats) }
}

pub fn Game.winner(self) -> Seat { @order[@children - 1] }

pub fn Game.turn_of(self, seat: Seat) -> Turn {
  @order.find(seat) else panic("that seat isn't in the ring")
}

// Returns the game for every allowed start and length.
pub fn all_games(children: RingSize) -> List<Game> {
  var games = List<Game>()
  for beats in fewest_beats..=most_beats {
    for start in 0..children { games.push(play(children, start, beats)) }
  }

  games
}

// Moving the start round by one seat moves the winner round by one too, so any rhyme can be rigged
// for any child.
pub fn rig(children: RingSize, beats: Beats, winner: Seat) -> Game {
  require winner < children
  claim result.children == children and result.beats == beats and result.winner() == winner

  for start in 0..children {
    game = play(children, start, beats)
    if game.winner() == winner { return game }
  }

  panic("no start lets that child win")
}
