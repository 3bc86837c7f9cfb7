// Why the hints about printed exits are right.
part of hints

proof fn start_is_forced(day: Day, game: Game) {
  require game.children == day.answer.children and has_exits(game, day.answer, day.shown)
  claim if day.has_foothold() { is_forced_start(day, game) }

  if day.has_foothold() {
    turn = day.shown[0]
    prove every other: Game {
      if other.children == game.children
          and other.beats == game.beats
          and other.order[turn] == game.order[turn] {
        other.start == game.start
      }
    } by {
      one_exit_fixes_the_start(other, game, turn)
    }
  }
}

proof fn only_two_exits_rule_out(day: Day, beats: Beats) {
  require day.has_foothold()
  require every start in 0..day.answer.children {
    not has_exits(play(day.answer.children, start, beats), day.answer, day.shown)
  }

  claim day.shown == [0, 1] and not gives_second_exit(day.answer, beats)

  (answer, turn) = (day.answer, day.shown[0])
  some_start_gives(answer.children, beats, turn, answer.order[turn])

  // Some start gives any one exit, so there must be two, and it's the second that fails.
  prove day.shown == [0, 1]
  prove every start in 0..answer.children {
    if play(answer.children, start, beats).order[0] == answer.order[0]
        and gives_second_exit(answer, beats) {
      play(answer.children, start, beats).order[1] == answer.order[1]
    }
  } by {
    order = play(answer.children, start, beats).order
    from = seat_along(answer.children, order[0], 1)
    brief.one_child_gets_a_beat(answer.children, order[..1], from, beats, order[1], answer.order[1])
  }
}
