// All the scrolling that the page does for itself. It goes to the ring for a show, brings a
// stand-in for the focus into sight, and holds still while keys pick in a closed cell. The browser
// also scrolls to whatever is given the focus, and restores the scroll after Back or Forward.
import browser
import ./address { Choice }
import ./sheet
import ./show
import ./work

task go_to_ring {
  run while show.frame is not none and show.number != @show_to_stay_for
  restart on show.trial

  // The draw may scroll to whatever takes the focus, and the ring has the last word.
  await next_draw()
  Window.scroll_into_view("playground")
}

// The playground follows the scroll until the page's foot, so in a short window one try won't do.
pub fn bring_into_sight(part: Element) {
  loop {
    before = window.scroll_y
    part.scroll_into_view(block: :nearest)
    if window.scroll_y <= before { return }
  }
}

// The number of the show that a pick in `hold_still` began, or of an earlier one that's now over.
var show_to_stay_for = 0

// Makes a pick without moving its cell, even if it starts a show or solves the week.
pub fn hold_still(pick: fn()) {
  before = (sheet.today, work.is_week_solved)
  pick()
  @show_to_stay_for = show.number
  if (sheet.today, work.is_week_solved) != before { keep_cell_in_place() }
}

// This begins before the pick is drawn. The notebook may also grow, above a cell by the ring.
action keep_cell_in_place() {
  restart if running

  cell = document.active_element else return
  top = cell.get_bounding_client_rect().top
  pixels = document.element("main").get_bounding_client_rect().height
  @held_height = HeldHeight { choice: sheet.choice, day: sheet.today, pixels }
  await next_draw()
  window.scroll_by(0.0, cell.get_bounding_client_rect().top - top)
}

// A page that gets shorter near its foot has to scroll, and solving a week takes its rough book
// away. So it keeps the height that it had, for that day and that size of window.
data HeldHeight { choice: Choice, day: Size, pixels: F64 }

var held_height: HeldHeight? = none

pub live least_height = if @held_height is some(held)
    and held.choice == sheet.choice
    and held.day == sheet.today {
  held.pixels
} else {
  0.0
}

task let_go_on_resize {
  run while @held_height is not none

  await Window.wait_for(["resize"])
  @held_height = none
}
