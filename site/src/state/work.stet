// What the player has written in the open week, and its steps to undo. It's saved at each change.
import extra/undo
import ../rules/counting { Seat }
import ../rules/row { Row }
import ../rules/verdict { judge }
import ./satchel
import ./sheet

pub var rows: List<Row> = sheet.saved_rows()

pub live row = @rows[sheet.today]
pub live verdicts = List.filled_by(@rows.size, i => judge(sheet.puzzle.days[i], @rows[i]))
pub live verdict = @verdicts[sheet.today]
pub live next_unsolved = @verdicts.find_where(it => it is not :solved)
pub live is_week_solved = @next_unsolved is none

var history = undo.History<List<Row>>.new()

// What a cell writes in its row. A pick of one can rub out another child's exit, or a cross.
pub type Entry = exit(Seat) | start | beats

// A run of picks in one cell, with the rows as they were before it began.
data Run { entry: Entry, before: List<Row> }

// The run that's going on. It only joins the history when it's over, since it may come to nothing.
var run: Run? = none
live has_picked = @run is some(run) and run.before != @rows

pub live can_undo = @history.can_undo() or @has_picked
pub live can_redo = @history.can_redo() and not @has_picked

// Begins again from rows that have been loaded, with nothing to undo.
pub fn start_from(loaded: List<Row>) {
  @rows = loaded
  @run = none
  @history.clear()
}

// Changes today's row. Keys pick each option that they pass, so a change that's a pick replaces the
// one before it in the same cell. Any other change is a step of its own.
pub fn change(picked: Entry?, make_change: fn(edit Row)) {
  if running_entry() != picked { end_run() }
  before = copy @run?.before else @rows
  @rows = before
  make_change(edit @rows[sheet.today])
  if picked is some(entry) { @run = Run { entry, before } } else { add_step(before) }
  save()
}

pub fn running_entry() -> Entry? { @run?.entry }

pub fn end_run() {
  if @run is some(run) { add_step(run.before) }
  @run = none
}

fn add_step(before: List<Row>) {
  if before != @rows { @history.record(before) }
}

pub type Way = undo | redo

// Undoes or redoes a step if there is one, and returns the day whose row has changed.
pub fn retrace(way: Way) -> Size? {
  // Undo ends a run, which becomes the step that it takes back. But a run that has changed its row
  // leaves nothing to redo, and a Redo that does nothing mustn't split the run in two.
  if way is :redo and not @can_redo { return none }
  end_run()

  before = copy @rows
  match way {
    :undo => @history.undo(edit @rows)
    :redo => @history.redo(edit @rows)
  }

  for day, earlier in before {
    if earlier != @rows[day] {
      save()
      return day
    }
  }

  none
}

fn save() { satchel.save_rows(sheet.choice, @rows) }
