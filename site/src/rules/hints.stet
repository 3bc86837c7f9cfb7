// Finds the next step towards solving a row.
import ./counting { Beats, Seat, Turn, all_lengths }
import ./day { Day, has_exits }
import ./game { Game, all_games }
import ./row { Row }

pub type Hint =
  | wrong_beats(Beats)
  | wrong_start(Seat)
  | wrong_exit(Seat, Turn)
  | wrong_cross(Beats)
  | against_gossip(scrap: Size, lengths: List<Beats>)
  | against_exits(List<Beats>)
  | against_count(Game)
  | beats(Beats)
  | start(Seat)
  | exit(Seat, Turn)

// A hint never writes anything false, and never rubs out or crosses off anything true.
spec fn is_sound(hint: Hint, answer: Game) -> Bool {
  match hint {
    :wrong_beats(beats) => beats != answer.beats
    :wrong_start(seat) => seat != answer.start
    :wrong_exit(seat, turn) => answer.order.get(turn) != seat
    :against_gossip(_, lengths) | :against_exits(lengths) => not lengths.has(answer.beats)
    :against_count(game) => game.beats != answer.beats
    :wrong_cross(beats) | :beats(beats) => beats == answer.beats
    :start(seat) => seat == answer.start
    :exit(seat, turn) => answer.order.get(turn) == seat
  }
}

// Returns none once the row is solved.
pub fn next_hint(day: Day, row: Row) -> Hint? {
  claim if result is some(hint) { is_sound(hint, day.answer) }

  if find_mistake(day.answer, row) is some(hint) { return hint }
  if row.beats is none {
    return narrow_lengths(day, all_lengths.filter(beats => row.allows(beats)))
  }

  if row.start is none { return :start(day.answer.start) }
  turn = try row.exits.find(none)
  :exit(day.answer.order[turn], turn)
}

fn find_mistake(answer: Game, row: Row) -> Hint? {
  if row.beats is some(beats) and beats != answer.beats { return :wrong_beats(beats) }
  if row.start is some(seat) and seat != answer.start { return :wrong_start(seat) }
  if row.crossed_off.has(answer.beats) { return :wrong_cross(answer.beats) }
  for turn, exit in row.exits {
    if exit is some(seat) and seat != answer.order[turn] { return :wrong_exit(seat, turn) }
  }

  none
}

// The easiest reasons to rule out one of the `open` lengths come first.
fn narrow_lengths(day: Day, open: [Beats]) -> Hint {
  wrong = open.filter(beats => beats != day.answer.beats)
  for index, scrap in day.gossip {
    :length(about_length) = scrap else continue
    lengths = wrong.filter(beats => not about_length.is_true(beats, day.yesterday))
    if not lengths.is_empty() { return :against_gossip(index, lengths) }
  }

  rivals = all_games(day.answer.children)
    .filter(game => wrong.has(game.beats) and has_exits(game, day.answer, day.shown))
  lengths = wrong.filter(beats => not rivals.any(game => game.beats == beats))
  if not lengths.is_empty() { return :against_exits(lengths) }
  if rivals.first() is some(rival) { :against_count(rival) } else { :beats(day.answer.beats) }
}

pub fn Hint.apply(self, edit row: Row) {
  match self {
    :wrong_beats(beats) => row.cross_off(beats)
    :wrong_start(_) => row.start = none
    :wrong_exit(seat, _) => row.rub_out(seat)
    :wrong_cross(beats) => row.toggle_cross(beats)
    :against_gossip(_, lengths) | :against_exits(lengths) => for beats in lengths {
      row.cross_off(beats)
    }
    :against_count(game) => row.cross_off(game.beats)
    :beats(beats) => row.choose_beats(beats)
    :start(seat) => row.start = seat
    :exit(seat, turn) => row.write(seat, turn)
  }
}

// Returns the count that shows why the hint is right, if one does.
pub fn Hint.turn_to_show(self) -> Turn? {
  match self {
    :start(_) => 0
    :against_exits(_) => 1
    :exit(_, turn) => turn
    else => none
  }
}
