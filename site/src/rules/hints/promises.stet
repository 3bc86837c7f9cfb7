// What a hint promises. One that's found is sound and due, and has a true reason. Once it's taken,
// it's done, and has done no harm. This is kept apart from the code that it checks.
part of hints

// A hint never writes anything false, and never rubs out or crosses off anything true.
spec fn is_sound(hint: Hint, answer: Game) -> Bool {
  match hint {
    :wrong_beats(beats) => beats != answer.beats
    :wrong_start(seat) => seat != answer.start
    :wrong_exit(seat, turn) => answer.order.get(turn) != seat
    :against_length_gossip(_, lengths) | :against_crosses(lengths) | :against_exits(lengths) =>
      not lengths.has(answer.beats)
    :against_start_gossip(_, starts) => not starts.has(answer.start)
    :against_count(game) => game.beats != answer.beats
    :wrong_cross(cross) => cross.rules_out(answer.start, answer.beats)
    :beats(beats) => beats == answer.beats
    :start(seat) => seat == answer.start
    :exit(seat, turn) => answer.order.get(turn) == seat
  }
}

// A hint takes back something that's there, or adds something that isn't, and skips no step.
spec fn is_due(hint: Hint, row: Row, answer: Game) -> Bool {
  match hint {
    :wrong_beats(beats) => row.beats == beats
    :wrong_start(seat) => row.start == seat
    :wrong_exit(seat, turn) => turn < row.exits.size and row.exits[turn] == seat
    :wrong_cross(cross) => row.crosses.has(cross)
    :against_length_gossip(_, lengths)
      | :against_crosses(lengths)
      | :against_exits(lengths) => not lengths.is_empty()
        and every beats in lengths { not row.crosses.has(:length(beats)) }
    :against_start_gossip(_, starts) => row.beats is none
      and not starts.is_empty()
      and every seat in starts { seat < answer.children and not row.crosses.has(:start(seat)) }
    :against_count(game) => not row.crosses.has(:length(game.beats))
    :beats(beats) => row.beats is none
      and (row.start is none or row.start == answer.start)
      and every other: Beats { row.crosses.has(:length(other)) == (other != beats) }
    :start(_) => row.start is none and row.beats == answer.beats
    :exit(_, turn) => row.start == answer.start
      and row.beats == answer.beats
      and turn < row.exits.size
      and row.exits[turn] is none
      and every earlier in 0..turn { row.exits[earlier] == answer.order.get(earlier) }
  }
}

// What each of the sentences in words/advice.stet asks the player to believe.
spec fn has_true_reason(hint: Hint, day: Day, row: Row) -> Bool {
  match hint {
    :against_length_gossip(index, lengths) => day.gossip.get(index) is some(:length(scrap))
      and every beats in lengths { not scrap.is_true(beats, day.yesterday) }
    :against_start_gossip(index, starts) => day.gossip.get(index) is some(:start(scrap))
      and every seat in starts { not scrap.is_true(day.answer.children, seat, day.yesterday) }
    :against_crosses(lengths) => day.shown.first() is some(turn) and every game: Game {
      if game.children == day.answer.children
          and lengths.has(game.beats)
          and game.order.get(turn) == day.answer.order.get(turn) {
        row.is_out(game.start, game.beats)
      }
    }
    :against_exits(lengths) => day.shown == [0, 1]
      and every beats in lengths { not gives_second_exit(day.answer, beats) }
    :against_count(game) => is_forced_start(day, game)
      and any scrap in day.gossip { not scrap.is_true(game, day.yesterday) }
    :start(_) => is_forced_start(day, day.answer)
    // These rest on the answer and the row, which `is_sound` and `is_due` cover.
    :wrong_beats(_)
      | :wrong_start(_)
      | :wrong_exit(_, _)
      | :wrong_cross(_)
      | :beats(_)
      | :exit(_, _) => true
  }
}

spec fn gives_second_exit(answer: Game, beats: Int) -> Bool {
  from = seat_along(answer.children, answer.order[0], 1)
  gets_beat(answer.children, answer.order[..1], from, beats, answer.order[1])
}

// Whether a game has the only start from which its length gives the day's first printed exit.
spec fn is_forced_start(day: Day, game: Game) -> Bool {
  day.shown.first() is some(turn) and game.children == day.answer.children and every other: Game {
    if other.children == game.children and other.beats == game.beats {
      (other.order.get(turn) == day.answer.order.get(turn)) == (other.start == game.start)
    }
  }
}

// Whether a row now has what a hint said that it would.
spec fn is_done(hint: Hint, row: Row) -> Bool {
  match hint {
    :wrong_beats(beats) => row.crosses.has(:length(beats))
    :wrong_start(_) => row.start is none
    :wrong_exit(seat, _) => row.printed.has(seat) or not row.exits.has(seat)
    :wrong_cross(cross) => not row.crosses.has(cross)
    :against_length_gossip(_, lengths)
      | :against_crosses(lengths)
      | :against_exits(lengths) => every beats in lengths { row.crosses.has(:length(beats)) }
    :against_start_gossip(_, starts) => every seat in starts { row.crosses.has(:start(seat)) }
    :against_count(game) => row.crosses.has(:length(game.beats))
    :beats(beats) => row.beats == beats
    :start(seat) => row.start == seat
    :exit(seat, turn) =>
      turn < row.exits.size and (row.exits[turn] == seat or not row.can_write(seat, turn))
  }
}

// Whether every change to a row either put something right, or took away something wrong.
spec fn does_no_harm(before: Row, after: Row, answer: Game) -> Bool {
  is_start_safe = after.start == before.start
    or after.start == answer.start
    or (after.start is none and before.start != answer.start)
  is_length_safe = after.beats == before.beats
    or after.beats == answer.beats
    or (after.beats is none and before.beats != answer.beats)
  are_crosses_safe = every cross: Cross {
    is_crossed = after.crosses.has(cross)
    is_crossed == before.crosses.has(cross)
      or is_crossed != cross.rules_out(answer.start, answer.beats)
  }

  are_exits_safe = after.exits.size == before.exits.size and every turn, was in before.exits {
    (now, right) = (after.exits[turn], answer.order.get(turn))
    now == was or now == right or (now is none and was != right)
  }

  is_start_safe and is_length_safe and are_crosses_safe and are_exits_safe
}
