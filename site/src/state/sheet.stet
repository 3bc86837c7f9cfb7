// The puzzle that's open, and the day that's being worked on.
import ../rules/row { Row }
import ../rules/setter { set_puzzle }
import ./address { Choice }
import ./satchel

pub var choice = address.chosen() else satchel.latest()
var whole_puzzle = set_puzzle(@choice.level, @choice.week)

// This has only the scraps on show, so the board, the hints and the verdicts can't use any others.
pub live puzzle = if satchel.wants_less_gossip {
  @whole_puzzle.without_spares()
} else {
  @whole_puzzle
}

// The day's position in the week.
pub var today: Size = 0
pub live day = @puzzle.days[@today]

pub fn saved_rows() -> List<Row> { satchel.load_rows(@choice, @whole_puzzle) }

// These two are for navigation.stet, which brings the rest of the page along.
pub fn set_week(chosen: Choice) {
  @choice = chosen
  @whole_puzzle = set_puzzle(chosen.level, chosen.week)
}

pub fn set_today(index: Size) { @today = index }
