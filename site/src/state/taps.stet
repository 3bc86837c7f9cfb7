// What a tap on a child in the ring does.
import ../rules/counting { Seat }
import ./sheet
import ./show
import ./stage

pub live is_choosing_start =
  show.trial is none and stage.shown_turn == 0 and sheet.row.start is none

// A stray tap mustn't cut the show short, end a try, or spoil a row that's solved.
pub fn can_tap(seat: Seat) -> Bool {
  if show.trial is not none { return false }
  if @is_choosing_start { return true }
  turn = stage.shown_turn
  if show.frame is not none or turn == stage.last_turn or stage.scene.out.has(seat) { return false }
  sheet.row.exits[turn] == seat
    or (sheet.verdict is not :solved and sheet.row.can_write(seat, turn))
}

pub fn tap(seat: Seat) {
  if not can_tap(seat) { return }
  if @is_choosing_start { sheet.set_start(seat) } else { count_out(seat) }
}

// The ring moves on first, because the exit may solve the row and start the show.
fn count_out(seat: Seat) {
  turn = stage.shown_turn
  stage.look_at(turn + 1)
  sheet.set_exit(seat, turn)
}
