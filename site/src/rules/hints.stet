// Finds the next step towards solving a row.
import ./brief { gets_beat, seat_along }
import ./counting { Beats, Seat, Turn, all_lengths }
import ./crosses { Cross }
import ./day { Day, has_exits }
import ./game { Game, all_games, one_exit_fixes_the_start, play, some_start_gives }
import ./row { Row }

part proofs/hints

pub type Hint =
  | wrong_beats(Beats)
  | wrong_start(Seat)
  | wrong_exit(Seat, Turn)
  | wrong_cross(Cross)
  | against_gossip(scrap: Size, lengths: List<Beats>)
  | against_starts(scrap: Size, starts: List<Seat>)
  | against_crosses(List<Beats>)
  | against_exits(List<Beats>)
  | against_count(Game)
  | beats(Beats)
  | start(Seat)
  | exit(Seat, Turn)

// A hint never writes anything false, and never rubs out or crosses off anything true.
spec fn is_sound(hint: Hint, answer: Game) -> Bool {
  match hint {
    :wrong_beats(beats) => beats != answer.beats
    :wrong_start(seat) => seat != answer.start
    :wrong_exit(seat, turn) => answer.order.get(turn) != seat
    :against_gossip(_, lengths) | :against_crosses(lengths) | :against_exits(lengths) =>
      not lengths.has(answer.beats)
    :against_starts(_, starts) => not starts.has(answer.start)
    :against_count(game) => game.beats != answer.beats
    :wrong_cross(cross) => cross.rules_out(answer.start, answer.beats)
    :beats(beats) => beats == answer.beats
    :start(seat) => seat == answer.start
    :exit(seat, turn) => answer.order.get(turn) == seat
  }
}

// What each of the sentences in words/advice.stet asks the player to believe.
spec fn has_true_reason(hint: Hint, day: Day, row: Row) -> Bool {
  match hint {
    :against_gossip(index, lengths) => day.gossip.get(index) is some(:length(scrap))
      and every beats in lengths { not scrap.is_true(beats, day.yesterday) }
    :against_starts(index, starts) => day.gossip.get(index) is some(:start(scrap))
      and every seat in starts { not scrap.is_true(day.answer.children, seat, day.yesterday) }
    :against_crosses(lengths) => day.shown.first() is some(turn) and every game: Game {
      if game.children == day.answer.children
          and lengths.has(game.beats)
          and game.order.get(turn) == day.answer.order.get(turn) {
        row.is_out(game.start, game.beats)
      }
    }
    :against_exits(lengths) => day.shown == [0, 1]
      and every beats in lengths { not gives_second_exit(day.answer, beats) }
    :against_count(game) => is_forced_start(day, game)
      and any scrap in day.gossip { not scrap.is_true(game, day.yesterday) }
    :start(_) => is_forced_start(day, day.answer)
    // These rest on the answer and the row, which `is_sound` and `is_due` cover.
    :wrong_beats(_)
      | :wrong_start(_)
      | :wrong_exit(_, _)
      | :wrong_cross(_)
      | :beats(_)
      | :exit(_, _) => true
  }
}

spec fn gives_second_exit(answer: Game, beats: Int) -> Bool {
  from = seat_along(answer.children, answer.order[0], 1)
  gets_beat(answer.children, answer.order[..1], from, beats, answer.order[1])
}

// Whether a game has the only start from which its length gives the day's first printed exit.
spec fn is_forced_start(day: Day, game: Game) -> Bool {
  day.shown.first() is some(turn) and game.children == day.answer.children and every other: Game {
    if other.children == game.children and other.beats == game.beats {
      (other.order.get(turn) == day.answer.order.get(turn)) == (other.start == game.start)
    }
  }
}

// A hint takes back something that's there, or adds something that isn't, and skips no step.
spec fn is_due(hint: Hint, row: Row, answer: Game) -> Bool {
  match hint {
    :wrong_beats(beats) => row.beats == beats
    :wrong_start(seat) => row.start == seat
    :wrong_exit(seat, turn) => turn < row.exits.size and row.exits[turn] == seat
    :wrong_cross(cross) => row.crosses.has(cross)
    :against_gossip(_, lengths)
      | :against_crosses(lengths)
      | :against_exits(lengths) => not lengths.is_empty()
        and every beats in lengths { not row.crosses.has(:length(beats)) }
    :against_starts(_, starts) => row.beats is none
      and not starts.is_empty()
      and every seat in starts { seat < answer.children and not row.crosses.has(:start(seat)) }
    :against_count(game) => not row.crosses.has(:length(game.beats))
    :beats(beats) => row.beats is none
      and (row.start is none or row.start == answer.start)
      and every other: Beats { row.crosses.has(:length(other)) == (other != beats) }
    :start(_) => row.start is none and row.beats == answer.beats
    :exit(_, turn) => row.start == answer.start
      and row.beats == answer.beats
      and turn < row.exits.size
      and row.exits[turn] is none
      and every earlier in 0..turn { row.exits[earlier] == answer.order.get(earlier) }
  }
}

// Returns none once the row is solved.
pub fn next_hint(day: Day, row: Row) -> Hint? {
  claim if result is some(hint) { is_sound(hint, day.answer) }
  claim if result is some(hint) { is_due(hint, row, day.answer) }
  claim if result is some(hint) and day.has_foothold() { has_true_reason(hint, day, row) }
  claim if row.exits.size == day.answer.children {
    (result is none)
      == (row.start == day.answer.start
        and row.beats == day.answer.beats
        and every turn, seat in day.answer.order { row.exits[turn] == seat })
  }

  if find_mistake(day.answer, row) is some(hint) { return hint }
  if row.beats is none {
    open = all_lengths.filter(beats => row.allows(beats))
    prove every beats: Beats { all_lengths.has(beats) }
    prove every beats: Beats { open.has(beats) != row.crosses.has(:length(beats)) }
    return narrow_lengths(day, row, open)
  }

  proof start_is_forced(day, day.answer)
  if row.start is none { return :start(day.answer.start) }
  turn = try row.exits.find(none)
  :exit(day.answer.order[turn], turn)
}

fn find_mistake(answer: Game, row: Row) -> Hint? {
  if row.beats is some(beats) and beats != answer.beats { return :wrong_beats(beats) }
  if row.start is some(seat) and seat != answer.start { return :wrong_start(seat) }
  on_answer: List<Cross> = [
    :length(answer.beats),
    :start(answer.start),
    :square(answer.start, answer.beats),
  ]
  if on_answer.first_where(cross => row.crosses.has(cross)) is some(cross) {
    return :wrong_cross(cross)
  }

  for turn, exit in row.exits {
    if exit is some(seat) and seat != answer.order[turn] { return :wrong_exit(seat, turn) }
  }

  none
}

// The easiest reasons to rule out one of the `open` lengths come first.
fn narrow_lengths(day: Day, row: Row, open: [Beats]) -> Hint {
  claim is_sound(result, day.answer)
  claim if day.has_foothold() { has_true_reason(result, day, row) }
  claim match result {
    :against_gossip(_, lengths)
      | :against_crosses(lengths)
      | :against_exits(lengths) => not lengths.is_empty()
        and every beats in lengths { open.has(beats) }
    :against_starts(_, starts) => not starts.is_empty() and every seat in starts {
      seat < day.answer.children and not row.crosses.has(:start(seat))
    }
    :against_count(game) => open.has(game.beats)
    :beats(beats) => every other in open { other == beats }
    else => false
  }

  wrong = open.filter(beats => beats != day.answer.beats)
  for index, scrap in day.gossip {
    :length(about_length) = scrap else continue
    lengths = wrong.filter(beats => not about_length.is_true(beats, day.yesterday))
    if not lengths.is_empty() { return :against_gossip(index, lengths) }
  }

  if open.size > 1 {
    if narrow_starts(day, row) is some(hint) { return hint }
    emptied = lengths_with_no_game(day, row, wrong)
    if not emptied.is_empty() { return :against_crosses(emptied) }
  }

  rivals = all_games(day.answer.children)
    .filter(game => wrong.has(game.beats) and has_exits(game, day.answer, day.shown))
  lengths = wrong.filter(beats => not rivals.any(game => game.beats == beats))
  prove every beats in lengths {
    if day.has_foothold() {
      day.shown == [0, 1] and not gives_second_exit(day.answer, beats)
    }
  } by {
    only_two_exits_rule_out(day, beats)
  }

  prove every rival in rivals {
    if day.has_foothold() { is_forced_start(day, rival) }
  } by {
    start_is_forced(day, rival)
  }

  if not lengths.is_empty() { return :against_exits(lengths) }
  if rivals.first() is some(rival) { :against_count(rival) } else { :beats(day.answer.beats) }
}

// Goes by the first scrap that's only about the start, and rules out one that isn't crossed off.
fn narrow_starts(day: Day, row: Row) -> Hint? {
  seats: List<Seat> = List.filled_by(day.answer.children, seat => seat)
  open = seats.filter(seat => not row.crosses.has(:start(seat)))
  for index, scrap in day.gossip {
    :start(about_start) = scrap else continue
    starts = open.filter(seat => not about_start.is_true(day.answer.children, seat, day.yesterday))
    if not starts.is_empty() { return :against_starts(index, starts) }
  }

  none
}

// Returns those of some lengths whose only game with the earliest printed exit is out.
fn lengths_with_no_game(day: Day, row: Row, lengths: [Beats]) -> List<Beats> {
  claim every beats in result { lengths.has(beats) }
  claim result.is_empty() or has_true_reason(:against_crosses(result), day, row)

  turn = day.shown.first() else return []
  left = all_games(day.answer.children)
    .filter(game => has_exits(game, day.answer, [turn]) and not row.is_out(game.start, game.beats))
  lengths.filter(beats => not left.any(game => game.beats == beats))
}

// Whether a row now has what a hint said that it would.
spec fn is_done(hint: Hint, row: Row) -> Bool {
  match hint {
    :wrong_beats(beats) => row.crosses.has(:length(beats))
    :wrong_start(_) => row.start is none
    :wrong_exit(seat, _) => row.printed.has(seat) or not row.exits.has(seat)
    :wrong_cross(cross) => not row.crosses.has(cross)
    :against_gossip(_, lengths)
      | :against_crosses(lengths)
      | :against_exits(lengths) => every beats in lengths { row.crosses.has(:length(beats)) }
    :against_starts(_, starts) => every seat in starts { row.crosses.has(:start(seat)) }
    :against_count(game) => row.crosses.has(:length(game.beats))
    :beats(beats) => row.beats == beats
    :start(seat) => row.start == seat
    :exit(seat, turn) =>
      turn < row.exits.size and (row.exits[turn] == seat or not row.can_write(seat, turn))
  }
}

// Whether every change to a row either put something right, or took away something wrong.
spec fn does_no_harm(before: Row, after: Row, answer: Game) -> Bool {
  is_start_safe = after.start == before.start
    or after.start == answer.start
    or (after.start is none and before.start != answer.start)
  is_length_safe = after.beats == before.beats
    or after.beats == answer.beats
    or (after.beats is none and before.beats != answer.beats)
  are_crosses_safe = every cross: Cross {
    is_crossed = after.crosses.has(cross)
    is_crossed == before.crosses.has(cross)
      or is_crossed != cross.rules_out(answer.start, answer.beats)
  }

  are_exits_safe = after.exits.size == before.exits.size and every turn, was in before.exits {
    (now, right) = (after.exits[turn], answer.order.get(turn))
    now == was or now == right or (now is none and was != right)
  }

  is_start_safe and is_length_safe and are_crosses_safe and are_exits_safe
}

pub fn Hint.apply(self, edit row: Row) {
  claim row.printed == old row.printed
  claim every answer: Game {
    if is_sound(self, answer) and is_due(self, old row, answer) {
      is_done(self, row) and does_no_harm(old row, row, answer)
    }
  }

  // If the answer is still in the rough book, no hint puts it out.
  claim every answer: Game {
    if is_sound(self, answer)
        and is_due(self, old row, answer)
        and row.is_out(answer.start, answer.beats) {
      (old row).is_out(answer.start, answer.beats)
    }
  }

  match self {
    :wrong_beats(beats) => row.cross_off(:length(beats))
    :wrong_start(_) => row.choose_start(none)
    :wrong_exit(seat, _) => row.rub_out(seat)
    :wrong_cross(cross) => row.toggle_cross(cross)
    :against_gossip(_, lengths)
      | :against_crosses(lengths)
      | :against_exits(lengths) => for beats in lengths { row.cross_off(:length(beats)) }
    :against_starts(_, starts) => for seat in starts { row.cross_off(:start(seat)) }
    :against_count(game) => row.cross_off(:length(game.beats))
    :beats(beats) => row.choose_beats(beats)
    :start(seat) => row.choose_start(seat)
    :exit(seat, turn) => row.write(seat, turn)
  }
}

// Returns the count that shows why the hint is right, if one does.
pub fn Hint.turn_to_show(self) -> Turn? {
  match self {
    :start(_) => 0
    :against_exits(_) => 1
    :exit(_, turn) => turn
    else => none
  }
}
