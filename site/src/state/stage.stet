// What the ring shows: the hand's game if there is one, and otherwise one turn of today's row.
import ../rules/counting { Beats, Seat, Turn }
import ../rules/scene { Scene, opening_turn, scene_at }
import ../rules/trial { Trial }
import ../rules/verdict { completed_game }
import ./sheet
import ./show
import ./work

// The turn of today's row to show. At the last, only the winner is left.
pub var turn: Turn = 0
pub live last_turn: Turn = sheet.puzzle.size - 1

// While the hand is acting, the ring follows it. A try then stays where it stopped.
pub live shown_turn = show.frame?.beat.turn else show.trial?.last_turn() else @turn

pub live scene = if show.frame is some(frame) {
  Scene { out: frame.game.order[..frame.beat.turn] }
} else if show.trial is some(trial) {
  Scene { out: trial.exits() }
} else {
  scene_at(sheet.puzzle.size, work.row, @turn)
}

// The exits that are written in and above the ring. A try shows its own, as they happen.
pub live shown_exits: List<Seat?> = if show.trial is none {
  work.row.exits
} else {
  List.filled_by(sheet.puzzle.size, exit => @scene.out.get(exit))
}

pub fn set_turn(chosen: Turn) { @turn = chosen }

// Unlike `set_turn`, this takes the ring back from the hand.
pub fn look_at(chosen: Turn) {
  show.stop()
  @turn = chosen
}

pub fn look_afresh() {
  is_solved = work.verdict is :solved
  look_at(if is_solved { @last_turn } else { opening_turn(sheet.puzzle.size, work.row) })
}

// The hand stops at the first count that the row has wrong, and leaves the ring showing that one.
pub fn act_out() {
  game = completed_game(sheet.day, work.row) else return
  @turn = if work.verdict is :miscounted(wrong) { wrong } else { @last_turn }
  show.start(game, @turn)
}

pub fn try_game(start: Seat, beats: Beats) {
  if not work.row.is_out(start, beats) { show.try_out(Trial(sheet.day, start, beats)) }
}
