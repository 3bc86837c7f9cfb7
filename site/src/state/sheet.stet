// The puzzle that's open, and what the player has written in its table.
import ../rules/counting { Beats, Seat, Turn }
import ../rules/row { Row }
import ../rules/setter { set_puzzle }
import ../rules/verdict { judge }

pub var puzzle = set_puzzle(:infants, 1)
pub var rows: List<Row> = @puzzle.days.map(it => Row(it))

// The position of the day that's being worked on. Every change below is made to its row.
pub var today: Size = 0

pub live day = @puzzle.days[@today]
pub live row = @rows[@today]
pub live verdicts = List.filled_by(@rows.size, i => judge(@puzzle.days[i], @rows[i]))
pub live verdict = @verdicts[@today]

pub fn turn_to(index: Size) { @today = index }

pub fn set_exit(seat: Seat, turn: Turn?) {
  change(it => if turn is some(chosen) { it.write(seat, chosen) } else { it.rub_out(seat) })
}

pub fn set_start(seat: Seat?) { change(it => it.start = seat) }

pub fn set_beats(beats: Beats?) { change(it => it.choose_beats(beats)) }

pub fn toggle_cross(beats: Beats) { change(it => it.toggle_cross(beats)) }

fn change(make_change: fn(edit Row)) { make_change(edit @rows[@today]) }
