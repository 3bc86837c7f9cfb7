// Opening a week or a day, whether the player, the address or another tab asks for it.
import ./address { Choice }
import ./hinting
import ./satchel
import ./sheet
import ./stage
import ./work

task open_first_week { resume() }

// Back and Forward can change the address without loading the page again.
task follow_address {
  restart on address.chosen()

  if address.chosen() is some(chosen) { open_week(chosen) }
}

task follow_other_tabs {
  restart on satchel.outside_changes

  saved = sheet.saved_rows()
  if saved == work.rows { return }
  work.start_from(saved)
  open_day_afresh(sheet.today)
}

pub fn open_week(chosen: Choice) {
  if chosen == sheet.choice { return }
  sheet.set_week(chosen)
  work.start_from(sheet.saved_rows())
  resume()
}

fn resume() {
  address.show(sheet.choice)
  satchel.bookmark(sheet.choice)
  open_day_afresh(work.next_unsolved else 0)
}

pub fn open_day(index: Size) {
  if index != sheet.today { open_day_afresh(index) }
}

// Ends any run of picks, show or try and clears the hint's words, even if the day is already open.
pub fn open_day_afresh(index: Size) {
  sheet.set_today(index)
  work.end_run()
  hinting.clear_advice()
  stage.look_afresh()
}
