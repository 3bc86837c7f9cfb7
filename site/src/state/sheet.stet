// The puzzle that's open, and what the player has written in its table.
import extra/undo
import ../rules/counting { Beats, Seat, Turn }
import ../rules/crosses { Cross }
import ../rules/hints { next_hint }
import ../rules/row { Row }
import ../rules/setter { set_puzzle }
import ../rules/trial { Trial }
import ../rules/verdict { judge }
import ../words/advice { explain }
import ../words/names { weekday }
import ./address { Choice }
import ./satchel
import ./show
import ./stage

pub var choice = address.chosen() else satchel.latest()
var whole_puzzle = set_puzzle(@choice.level, @choice.week)
pub var rows: List<Row> = satchel.load_rows(@choice, @whole_puzzle)

// This has only the scraps on show, so the board, the hints and the verdicts can't use any others.
pub live puzzle = if satchel.wants_less_gossip {
  @whole_puzzle.without_spares()
} else {
  @whole_puzzle
}

// The position of the day that's being worked on. Every change below is made to its row.
pub var today: Size = 0

// The reason for the latest hint, which lasts until the row changes or is left, or the gossip is
// switched.
pub var advice: Text? = none

// What a cell writes in its row. A pick of one can rub out another child's exit, or a cross.
type Entry = exit(Seat) | start | beats

// A run of picks in one cell, with the rows and the ring's turn as they were before it began.
data Run { entry: Entry, rows: List<Row>, turn: Turn }

// The run that's going on. It only joins the history when it's over, since it may come to nothing.
var picking: Run? = none
live has_picked = @picking is some(run) and run.rows != @rows

var history = undo.History<List<Row>>.new()

pub live can_undo = @history.can_undo() or @has_picked
pub live can_redo = @history.can_redo() and not @has_picked
pub live day = @puzzle.days[@today]
pub live row = @rows[@today]
pub live verdicts = List.filled_by(@rows.size, i => judge(@puzzle.days[i], @rows[i]))
pub live verdict = @verdicts[@today]

pub live next_unsolved = @verdicts.find_where(it => it is not :solved)
pub live is_week_solved = @next_unsolved is none

task open_first_puzzle { resume() }

// Back and Forward can change the address without loading the page again.
task follow_address {
  restart on address.chosen()

  if address.chosen() is some(chosen) { open_week(chosen) }
}

task follow_other_tabs {
  restart on satchel.outside_changes

  saved = satchel.load_rows(@choice, @whole_puzzle)
  if saved == @rows { return }
  @rows = saved
  forget_steps()
  look_afresh()
}

// The last hint may quote a scrap that's now put away, whichever tab did the switching.
task clear_advice_on_switch {
  restart on satchel.wants_less_gossip

  @advice = none
}

// This is the one change to the work that leaves a try on show.
task cross_off_failed_try {
  restart on show.result

  if show.result is some(trial) and trial.clash is not none {
    record(it => it.cross_off(:square(trial.game.start, trial.game.beats)))
  }
}

pub fn open_week(chosen: Choice) {
  if chosen == @choice { return }
  @choice = chosen
  @whole_puzzle = set_puzzle(chosen.level, chosen.week)
  @rows = satchel.load_rows(@choice, @whole_puzzle)
  resume()
}

fn forget_steps() {
  @picking = none
  @history.clear()
}

fn resume() {
  forget_steps()
  address.show(@choice)
  satchel.bookmark(@choice)
  @today = @next_unsolved else 0
  look_afresh()
}

pub fn open_day(index: Size) {
  if index == @today { return }
  @today = index
  look_afresh()
}

fn look_afresh() {
  finish_picking()
  @advice = none
  stage.look_afresh()
}

pub fn set_exit(seat: Seat, exit: Turn) { change(it => it.write(seat, exit)) }

// The ring goes back to the first count, which is the one that a start decides.
pub fn pick_start(seat: Seat?) {
  stage.set_turn(0)
  pick(:start, it => it.choose_start(seat))
}

// Unlike an option that's passed over, this takes its crosses back for good.
pub fn set_start(seat: Seat) {
  pick_start(seat)
  finish_picking()
}

pub fn pick_exit(seat: Seat, exit: Turn?) {
  pick(:exit(seat), it => if exit is some(at) { it.write(seat, at) } else { it.rub_out(seat) })
}

pub fn pick_beats(beats: Beats?) { pick(:beats, it => it.choose_beats(beats)) }

// Keys pick each option that they pass, so a pick replaces the one before it in the same cell.
fn pick(entry: Entry, make_change: fn(edit Row)) {
  if @picking?.entry != entry { finish_picking() }
  run = copy @picking else Run { entry, rows: @rows, turn: stage.turn }
  act_out_if_solved(() => {
    @rows = run.rows
    stage.set_turn(run.turn)
    make_change(edit @rows[@today])
    keep_work()
  })

  @picking = run
}

pub fn finish_picking() {
  if @picking is some(run) and @has_picked { @history.record(run.rows) }
  @picking = none
}

pub fn toggle_cross(cross: Cross) { change(it => it.toggle_cross(cross)) }

// The hand has just acted this game out, so it doesn't again, even if the row is now solved.
pub fn write_in(trial: Trial) {
  stage.look_at(stage.last_turn)
  record(it => trial.write_in(edit it))
}

pub fn clear_row() {
  blank = Row(@day)
  change(it => it = blank)
  look_afresh()
}

pub fn take_hint() {
  hint = next_hint(@day, @row) else return
  if @day.mentions_yesterday() and @verdicts[@today - 1] is not :solved {
    @advice = "This gossip mentions {weekday(@today - 1)}, so solve that row first."
    return
  }

  stage.set_turn(hint.turn_to_show() else stage.turn)
  change(it => hint.apply(edit it))
  @advice = explain(hint, @puzzle, @today)
}

fn change(make_change: fn(edit Row)) { act_out_if_solved(() => record(make_change)) }

fn act_out_if_solved(work: fn()) {
  show.stop()
  was_solved = @verdict is :solved
  work()
  if @verdict is :solved and not was_solved { stage.act_out() }
}

fn record(make_change: fn(edit Row)) {
  finish_picking()
  index = @today
  @history.change(edit @rows, it => make_change(edit it[index]))
  keep_work()
}

fn keep_work() {
  @advice = none
  satchel.save_rows(@choice, @rows)
}

pub fn undo_change() {
  finish_picking()
  before = copy @rows
  @history.undo(edit @rows)
  show_difference(before)
}

pub fn redo_change() {
  if not @can_redo { return }
  finish_picking()
  before = copy @rows
  @history.redo(edit @rows)
  show_difference(before)
}

// Opens the day whose row has changed, so that nothing is undone out of sight.
fn show_difference(before: [Row]) {
  for index, earlier in before {
    if earlier != @rows[index] {
      @today = index
      look_afresh()
      satchel.save_rows(@choice, @rows)
    }
  }
}
