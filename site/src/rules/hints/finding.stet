// How the next hint is found.
part of hints

// Returns none once the row is solved.
pub fn next_hint(day: Day, row: Row) -> Hint? {
  claim if result is some(hint) { is_sound(hint, day.answer) }
  claim if result is some(hint) { is_due(hint, row, day.answer) }
  claim if result is some(hint) and day.has_foothold() { has_true_reason(hint, day, row) }
  claim if row.exits.size == day.answer.children {
    (result is none)
      == (row.start == day.answer.start
        and row.beats == day.answer.beats
        and every turn, seat in day.answer.order { row.exits[turn] == seat })
  }

  if find_mistake(day.answer, row) is some(hint) { return hint }
  if row.beats is none {
    open = all_lengths.filter(beats => row.allows(beats))
    prove every beats: Beats { all_lengths.has(beats) }
    prove every beats: Beats { open.has(beats) != row.crosses.has(:length(beats)) }
    return narrow_lengths(day, row, open)
  }

  proof start_is_forced(day, day.answer)
  if row.start is none { return :start(day.answer.start) }
  turn = try row.exits.find(none)
  :exit(day.answer.order[turn], turn)
}

fn find_mistake(answer: Game, row: Row) -> Hint? {
  if row.beats is some(beats) and beats != answer.beats { return :wrong_beats(beats) }
  if row.start is some(seat) and seat != answer.start { return :wrong_start(seat) }
  on_answer: List<Cross> = [
    :length(answer.beats),
    :start(answer.start),
    :square(answer.start, answer.beats),
  ]
  if on_answer.first_where(cross => row.crosses.has(cross)) is some(cross) {
    return :wrong_cross(cross)
  }

  for turn, exit in row.exits {
    if exit is some(seat) and seat != answer.order[turn] { return :wrong_exit(seat, turn) }
  }

  none
}

// The easiest reasons to rule out one of the `open` lengths come first.
fn narrow_lengths(day: Day, row: Row, open: [Beats]) -> Hint {
  claim is_sound(result, day.answer)
  claim if day.has_foothold() { has_true_reason(result, day, row) }
  claim match result {
    :against_length_gossip(_, lengths)
      | :against_crosses(lengths)
      | :against_exits(lengths) => not lengths.is_empty()
        and every beats in lengths { open.has(beats) }
    :against_start_gossip(_, starts) => not starts.is_empty() and every seat in starts {
      seat < day.answer.children and not row.crosses.has(:start(seat))
    }
    :against_count(game) => open.has(game.beats)
    :beats(beats) => every other in open { other == beats }
    else => false
  }

  wrong = open.filter(beats => beats != day.answer.beats)
  for index, scrap in day.gossip {
    :length(about_length) = scrap else continue
    lengths = wrong.filter(beats => not about_length.is_true(beats, day.yesterday))
    if not lengths.is_empty() { return :against_length_gossip(index, lengths) }
  }

  if open.size > 1 {
    if narrow_starts(day, row) is some(hint) { return hint }
    emptied = lengths_with_no_game(day, row, wrong)
    if not emptied.is_empty() { return :against_crosses(emptied) }
  }

  rivals = all_games(day.answer.children)
    .filter(game => wrong.has(game.beats) and has_exits(game, day.answer, day.shown))
  lengths = wrong.filter(beats => not rivals.any(game => game.beats == beats))
  prove every beats in lengths {
    if day.has_foothold() {
      day.shown == [0, 1] and not gives_second_exit(day.answer, beats)
    }
  } by {
    only_two_exits_rule_out(day, beats)
  }

  prove every rival in rivals {
    if day.has_foothold() { is_forced_start(day, rival) }
  } by {
    start_is_forced(day, rival)
  }

  if not lengths.is_empty() { return :against_exits(lengths) }
  if rivals.first() is some(rival) { :against_count(rival) } else { :beats(day.answer.beats) }
}

// Goes by the first scrap that's only about the start, and rules out one that isn't crossed off.
fn narrow_starts(day: Day, row: Row) -> Hint? {
  seats: List<Seat> = List.filled_by(day.answer.children, seat => seat)
  open = seats.filter(seat => not row.crosses.has(:start(seat)))
  for index, scrap in day.gossip {
    :start(about_start) = scrap else continue
    starts = open.filter(seat => not about_start.is_true(day.answer.children, seat, day.yesterday))
    if not starts.is_empty() { return :against_start_gossip(index, starts) }
  }

  none
}

// Returns those of some lengths whose only game with the earliest printed exit is out.
fn lengths_with_no_game(day: Day, row: Row, lengths: [Beats]) -> List<Beats> {
  claim every beats in result { lengths.has(beats) }
  claim result.is_empty() or has_true_reason(:against_crosses(result), day, row)

  turn = day.shown.first() else return []
  left = all_games(day.answer.children)
    .filter(game => has_exits(game, day.answer, [turn]) and not row.is_out(game.start, game.beats))
  lengths.filter(beats => not left.any(game => game.beats == beats))
}
