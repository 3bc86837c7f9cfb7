// What a tap on a child in the ring does.
import ../rules/counting { Seat }
import ./edits
import ./show
import ./stage
import ./work

pub live is_choosing_start = show.trial is none and stage.shown_turn == 0 and work.row.start is none

// A stray tap mustn't cut the show short, end a try, or spoil a row that's solved.
pub fn can_tap(seat: Seat) -> Bool {
  if show.trial is not none { return false }
  if @is_choosing_start { return true }
  turn = stage.shown_turn
  if show.frame is not none or turn == stage.last_turn or stage.scene.out.has(seat) { return false }
  work.row.exits[turn] == seat or (work.verdict is not :solved and work.row.can_write(seat, turn))
}

pub fn tap(seat: Seat) {
  if not can_tap(seat) { return }
  if @is_choosing_start { edits.set_start(seat) } else { count_out(seat) }
}

// The ring moves on first, because the exit may solve the row and start the show.
fn count_out(seat: Seat) {
  turn = stage.shown_turn
  stage.set_turn(turn + 1)
  edits.set_exit(seat, turn)
}
