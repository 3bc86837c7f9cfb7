// The ways that the player changes the work, and what each does to the ring and the hint's words.
import ../rules/counting { Beats, Seat, Turn }
import ../rules/crosses { Cross }
import ../rules/hints { Hint }
import ../rules/row { Row }
import ../rules/trial { Trial }
import ./hinting
import ./navigation
import ./sheet
import ./show
import ./stage
import ./work { Entry, Way }

// What's behind a change to today's row.
type Cause = press | pick(Entry) | write_in | failed_try

// Every change to today's row comes through here. It ends any show or try, and if it solves the row
// the hand acts that out. The two exceptions are the causes that come from a try.
fn change(cause: Cause, make_change: fn(edit Row)) {
  // A failed try stays on show, to say why its square is crossed off.
  if cause is not :failed_try { show.stop() }
  was_solved = work.verdict is :solved
  work.change(if cause is :pick(entry) { entry } else { none }, make_change)
  hinting.clear_advice()

  // The hand has only just acted out a game that's written in.
  if work.verdict is :solved and not was_solved and cause is not :write_in { stage.act_out() }
}

// Passing the answer moves the ring on, so each pick of a run puts it back to this turn.
var turn_of_run: Turn = 0

fn pick(entry: Entry, make_change: fn(edit Row)) {
  if work.running_entry() != entry { @turn_of_run = stage.turn }
  stage.set_turn(@turn_of_run)
  change(:pick(entry), make_change)
}

pub fn pick_exit(seat: Seat, exit: Turn?) {
  pick(:exit(seat), it => if exit is some(at) { it.write(seat, at) } else { it.rub_out(seat) })
}

// The ring goes back to the first count, which is the one that a start decides.
pub fn pick_start(seat: Seat?) {
  stage.set_turn(0)
  pick(:start, it => it.choose_start(seat))
}

pub fn pick_beats(beats: Beats?) { pick(:beats, it => it.choose_beats(beats)) }

// Unlike an option that's passed over, this takes its crosses back for good.
pub fn set_start(seat: Seat) {
  pick_start(seat)
  work.end_run()
}

pub fn set_exit(seat: Seat, exit: Turn) { change(:press, it => it.write(seat, exit)) }

pub fn toggle_cross(cross: Cross) { change(:press, it => it.toggle_cross(cross)) }

pub fn clear_row() {
  blank = Row(sheet.day)
  change(:press, it => it = blank)
  navigation.open_day_afresh(sheet.today)
}

pub fn apply_hint(hint: Hint) {
  stage.set_turn(hint.turn_to_show() else stage.turn)
  change(:press, it => hint.apply(edit it))
}

pub fn write_in(trial: Trial) {
  stage.set_turn(stage.last_turn)
  change(:write_in, it => trial.write_in(edit it))
}

task cross_off_failed_try {
  restart on show.result

  if show.result is some(trial) and trial.clash is not none {
    change(:failed_try, it => it.cross_off(:square(trial.game.start, trial.game.beats)))
  }
}

// Undo and Redo open the day that they change, so that nothing happens out of sight. That ends any
// show or try, and starts none.
pub fn retrace(way: Way) {
  if work.retrace(way) is some(changed) { navigation.open_day_afresh(changed) }
}
