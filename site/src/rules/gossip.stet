// What the children can say about a game, and when it's true.
import ./counting { RingSize, Seat, Turn, seat_after }
import ./game { Game }

pub type LengthScrap =
  | odd
  | even
  | in_threes
  | more_than(Int)
  | fewer_than(Int)
  | longer_than_yesterday
  | shorter_than_yesterday
  | off_yesterday_by(Int)

pub type StartScrap =
  | not_on(Seat)
  | beside(Seat)
  | on_either(Seat, Seat)
  | on_yesterdays_exit(Turn)
  | among_yesterdays_first(Size)

pub type OrderScrap =
  | before(Seat, Seat)
  | straight_after(Seat, Seat)
  | outlasted_neighbors(Seat)
  | among_first(Seat, Size)
  | starter_out(Turn)
  | side_by_side(Turn)

pub type Scrap = length(LengthScrap) | start(StartScrap) | order(OrderScrap)

// On the first day there's no yesterday, and anything that's said about it is false.
pub fn Scrap.is_true(self, game: Game, yesterday: Game?) -> Bool {
  match self {
    :length(scrap) => scrap.is_true(game.beats, yesterday)
    :start(scrap) => scrap.is_true(game.children, game.start, yesterday)
    :order(scrap) => scrap.is_true(game)
  }
}

pub fn LengthScrap.is_true(self, beats: Int, yesterday: Game?) -> Bool {
  match self {
    :odd => beats % 2 == 1
    :even => beats % 2 == 0
    :in_threes => beats % 3 == 0
    :more_than(limit) => beats > limit
    :fewer_than(limit) => beats < limit
    :longer_than_yesterday => yesterday is some(earlier) and beats > earlier.beats
    :shorter_than_yesterday => yesterday is some(earlier) and beats < earlier.beats
    :off_yesterday_by(gap) => yesterday is some(earlier) and (beats - earlier.beats).abs() == gap
  }
}

pub fn StartScrap.is_true(self, children: RingSize, start: Seat, yesterday: Game?) -> Bool {
  match self {
    :not_on(seat) => start != seat
    :beside(seat) => are_neighbors(children, start, seat)
    :on_either(one, other) => start == one or start == other
    :on_yesterdays_exit(turn) => yesterday is some(earlier) and earlier.turn_of(start) == turn
    :among_yesterdays_first(count) => yesterday is some(earlier) and earlier.turn_of(start) < count
  }
}

fn OrderScrap.is_true(self, game: Game) -> Bool {
  match self {
    :before(seat, other) => game.turn_of(seat) < game.turn_of(other)
    :straight_after(seat, other) => game.turn_of(seat) == game.turn_of(other) + 1
    :outlasted_neighbors(seat) => game.order[..game.turn_of(seat)].count(
      other => are_neighbors(game.children, seat, other)
    ) == 2
    :among_first(seat, count) => game.turn_of(seat) < count
    :starter_out(turn) => game.turn_of(game.start) == turn
    :side_by_side(turn) => turn + 1 < game.children
      and are_neighbors(game.children, game.order[turn], game.order[turn + 1])
  }
}

// Neighbors are those who stood side by side before anyone was out.
fn are_neighbors(children: RingSize, one: Seat, other: Seat) -> Bool {
  seat_after(children, one) == other or seat_after(children, other) == one
}

// Returns a scrap that tells any two different games apart, for when no livelier one has done so.
pub fn tell_apart(truth: Game, rival: Game) -> Scrap {
  require not rival.is_counted_like(truth)
  claim every yesterday: Game? {
    result.is_true(truth, yesterday) and not result.is_true(rival, yesterday)
  }

  if truth.beats > rival.beats { return :length(:more_than(rival.beats)) }
  if truth.beats < rival.beats { return :length(:fewer_than(rival.beats)) }
  :start(:not_on(rival.start))
}
