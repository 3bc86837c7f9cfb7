// Steps that the page tests share. The page opens at the Infants' first week, whose ring is Ben,
// Fay, Gus, Pip and Ivy. These answers were counted by hand:
//
//     Monday     4 beats from Pip   Fay, Ben, Gus, Ivy
//     Tuesday    3 beats from Ben   Gus, Ben, Ivy, Fay
//     Wednesday  8 beats from Pip   Ben, Ivy, Gus, Fay
import test_tabs { BrowserTab, css, wait }

// Its ring is Ada, Dot, Eli, Gus, Ivy, Joe, Mei and Pip, and on Monday Ivy is printed 1st.
pub const seniors_7 = "/?level=seniors&week=7"

// Fills in cells of a day's row, as in "Ben 2nd, Start Pip".
pub fn fill(tab: BrowserTab, day: Str, cells: Str) {
  for cell in cells.split_text(", ") {
    (column, some(entry)) = cell.cut(' ') else panic("a cell needs an entry")
    tab.type("{column} on {day}", entry)
  }
}

pub fn solve_monday(tab: BrowserTab) {
  fill(tab, "Monday", "Ben 2nd, Gus 3rd, Ivy 4th, Start Pip, Beats 4")
}

pub fn solve_tuesday(tab: BrowserTab) {
  fill(tab, "Tuesday", "Ivy 3rd, Fay 4th, Start Ben, Beats 3")
}

pub fn solve_wednesday(tab: BrowserTab) {
  fill(tab, "Wednesday", "Ben 1st, Ivy 2nd, Fay 4th, Start Pip, Beats 8")
}

pub fn solve_week(tab: BrowserTab) {
  solve_monday(tab)
  solve_tuesday(tab)
  solve_wednesday(tab)
}

// Solves the day that's picked, in any week.
pub fn solve_by_hints(tab: BrowserTab) {
  solved = tab.count(css(".day .right"))
  while tab.count(css(".day .right")) == solved { tab.click("Hint") }
}

// Reads a row of the table, where Monday is 1.
pub fn read_row(tab: BrowserTab, number: Int) -> Text {
  cells = "tbody tr:nth-child({number}) td"
  var entries = List<Text>()
  for column in 1..=tab.count(css(cells)) {
    cell = "{cells}:nth-of-type({column})"
    is_printed = tab.count(css("{cell} select")) == 0
    shown = if is_printed {
      cell
    } else {
      "{cell} option[value='{tab.value(css("{cell} select"))}']"
    }

    entries += tab.texts(css(shown))
  }

  entries.join(" ")
}

// Taps children in the ring, as in "Ben Gus".
pub fn tap(tab: BrowserTab, names: Str) {
  for name in names.split(' ') { tab.click("Count out {name}") }
}

pub fn read_caption(tab: BrowserTab) -> Text { tab.texts(css(".caption")).join(" ") }

// Reads the hint's words. The list is empty if there are none.
pub fn read_advice(tab: BrowserTab) -> List<Text> { tab.texts(css(".advice")) }

pub fn read_pointed_at(tab: BrowserTab) -> Text { tab.texts(css(".pointed_at .name")).join(" ") }

// Follows the hand to the end of the show, and returns what `read_beat` gives each time it changes.
pub fn watch_hand<T: Copy + Equal>(tab: BrowserTab, read_beat: fn() -> T) -> List<T> {
  var seen = List<T>()
  while tab.is_visible("Skip") {
    beat = read_beat()
    if seen.last() != beat { seen.push(beat) }
    wait(100ms)
  }

  seen
}

// The rough book's square for a game, such as "4 beats from Dot".
pub fn square(game: Str) -> Text { css(".square[aria-label^='{game},']") }

// Crosses off lengths and starts, as in "3 5 Ada", or takes those crosses back.
pub fn cross_off(tab: BrowserTab, lines: Str) {
  for line in lines.split(' ') { tab.click("Cross off {line}") }
}

pub fn games_left(tab: BrowserTab) -> Text { tab.texts(css(".games-left")).join(" ") }

pub fn try_game(tab: BrowserTab, game: Str) {
  tab.click("Try a game")
  tab.click(square(game))
}

pub fn is_trying(tab: BrowserTab) -> Bool { tab.is_visible("Put it away") }

// Reads the boxes above the ring.
pub fn read_boxes(tab: BrowserTab) -> Text { tab.texts(css(".turn b")).join(" ") }

pub fn scroll_to_foot(tab: BrowserTab) {
  tab.scroll_by(css(".ring"), 0.0, 5000.0)
  wait(500ms)
}
