// How the next hint is found.
part of hints

// Returns none once the row is solved.
pub fn next_hint(day: Day, row: Row) -> Hint? {
  claim if result is some(hint) { is_sound(hint, day.answer) }
  claim if result is some(hint) { is_due(hint, row, day.answer) }
  claim if result is some(hint) and day.has_foothold() { has_true_reason(hint, day, row) }
  claim if row.exits.size == day.answer.children {
    (result is none)
      == (row.start == day.answer.start
        and row.beats == day.answer.beats
        and every turn, seat in day.answer.order { row.exits[turn] == seat })
  }

  if find_mistake(day.answer, row) is some(hint) { return hint }
  if row.beats is none {
    open = all_lengths.filter(beats => row.allows(beats))
    prove every beats: Beats { all_lengths.has(beats) }
    prove every beats: Beats { open.has(beats) != row.crosses.has(:length(beats)) }
    return step_towards_length(day, row, open)
  }

  proof start_is_forced(day, day.answer)
  if row.start is none { return :start(day.answer.start) }
  turn = try row.exits.find(none)
  :exit(day.answer.order[turn], turn)
}

fn find_mistake(answer: Game, row: Row) -> Hint? {
  if row.beats is some(beats) and beats != answer.beats { return :wrong_beats(beats) }
  if row.start is some(seat) and seat != answer.start { return :wrong_start(seat) }
  on_answer: List<Cross> = [
    :length(answer.beats),
    :start(answer.start),
    :square(answer.start, answer.beats),
  ]
  if on_answer.first_where(cross => row.crosses.has(cross)) is some(cross) {
    return :wrong_cross(cross)
  }

  for turn, exit in row.exits {
    if exit is some(seat) and seat != answer.order[turn] { return :wrong_exit(seat, turn) }
  }

  none
}

// Crosses off some of the `open` lengths, or starts that will help with that, for the easiest
// reason that there is. Once no wrong length is left, it chooses the right one.
fn step_towards_length(day: Day, row: Row, open: [Beats]) -> Hint {
  claim is_sound(result, day.answer)
  claim if day.has_foothold() { has_true_reason(result, day, row) }
  claim match result {
    :against_length_gossip(_, lengths)
      | :against_crosses(lengths)
      | :against_exits(lengths) => not lengths.is_empty()
        and every beats in lengths { open.has(beats) }
    :against_start_gossip(_, starts) => not starts.is_empty() and every seat in starts {
      seat < day.answer.children and not row.crosses.has(:start(seat))
    }
    :against_count(game) => open.has(game.beats)
    :beats(beats) => every other in open { other == beats }
    else => false
  }

  wrong = open.filter(beats => beats != day.answer.beats)
  if rule_out_by_length_gossip(day, wrong) is some(hint) { return hint }
  if open.size > 1 {
    if rule_out_by_start_gossip(day, row) is some(hint) { return hint }
    emptied = lengths_with_no_game(day, row, wrong)
    if not emptied.is_empty() { return :against_crosses(emptied) }
  }

  rule_out_by_counting(day, wrong) else :beats(day.answer.beats)
}

// Goes by the first scrap that's only about the length, and rules out one of the `wrong` ones.
fn rule_out_by_length_gossip(day: Day, wrong: [Beats]) -> Hint? {
  for index, scrap in day.gossip {
    :length(about_length) = scrap else continue
    lengths = wrong.filter(beats => not about_length.is_true(beats, day.yesterday))
    if not lengths.is_empty() { return :against_length_gossip(index, lengths) }
  }

  none
}

// Goes by the first scrap that's only about the start, and rules out one that isn't crossed off.
fn rule_out_by_start_gossip(day: Day, row: Row) -> Hint? {
  seats: List<Seat> = List.filled_by(day.answer.children, seat => seat)
  open = seats.filter(seat => not row.crosses.has(:start(seat)))
  for index, scrap in day.gossip {
    :start(about_start) = scrap else continue
    starts = open.filter(seat => not about_start.is_true(day.answer.children, seat, day.yesterday))
    if not starts.is_empty() { return :against_start_gossip(index, starts) }
  }

  none
}

// Returns those of some lengths whose only game with the earliest printed exit is out.
fn lengths_with_no_game(day: Day, row: Row, lengths: [Beats]) -> List<Beats> {
  claim every beats in result { lengths.has(beats) }
  claim result.is_empty() or has_true_reason(:against_crosses(result), day, row)

  turn = day.shown.first() else return []
  left = all_games(day.answer.children)
    .filter(game => has_exits(game, day.answer, [turn]) and not row.is_out(game.start, game.beats))
  lengths.filter(beats => not left.any(game => game.beats == beats))
}

// Goes by the printed exits, and then by the rest of the gossip, one game at a time. That can rule
// out any length but the answer's, so this returns none only if `wrong` is empty.
fn rule_out_by_counting(day: Day, wrong: [Beats]) -> Hint? {
  claim if result is none { wrong.is_empty() }
  claim if result is some(hint) and day.has_foothold() and not wrong.has(day.answer.beats) {
    every row: Row { has_true_reason(hint, day, row) }
  }

  claim match result {
    some(:against_exits(lengths)) => not lengths.is_empty()
      and every beats in lengths { wrong.has(beats) }
    some(:against_count(game)) => wrong.has(game.beats)
    else => result is none
  }

  rivals = all_games(day.answer.children)
    .filter(game => wrong.has(game.beats) and has_exits(game, day.answer, day.shown))
  lengths = wrong.filter(beats => not rivals.any(game => game.beats == beats))
  prove every beats in lengths {
    if day.has_foothold() {
      day.shown == [0, 1] and not gives_second_exit(day.answer, beats)
    }
  } by {
    only_two_exits_rule_out(day, beats)
  }

  prove every rival in rivals {
    if day.has_foothold() { is_forced_start(day, rival) }
  } by {
    start_is_forced(day, rival)
  }

  if not lengths.is_empty() { return :against_exits(lengths) }
  :against_count(try rivals.first())
}
