// Keeps the page from scrolling while keys go through a cell's options.
import browser
import ./address { Choice }
import ./sheet
import ./show
import ./work

// A page that gets shorter near its foot has to scroll, and solving a week takes its rough book
// away. So this keeps the height that it had, for that day and that size of window.
var kept: (Choice, Size, F64)? = none

pub live least_height = if @kept is some((choice, day, height))
    and choice == sheet.choice
    and day == sheet.today {
  height
} else {
  0.0
}

task let_go_on_resize {
  run while @kept is not none

  await Window.wait_for(["resize"])
  @kept = none
}

pub fn without_scrolling(pick: fn()) {
  before = (sheet.today, work.is_week_solved)
  pick()
  show.leave_page_alone()
  if (sheet.today, work.is_week_solved) != before { hold_cell_still() }
}

// This begins before the pick is drawn. The notebook may also grow, above a cell by the ring.
action hold_cell_still() {
  restart if running

  cell = document.active_element else return
  top = cell.get_bounding_client_rect().top
  @kept = (sheet.choice, sheet.today, document.element("main").get_bounding_client_rect().height)
  await next_draw()
  window.scroll_by(0.0, cell.get_bounding_client_rect().top - top)
}
