import test_tabs { css, open_tab, wait }
import ./playing { read_row, solve_monday }

with test_tabs

test "the widest table fits a phone" {
  tab = open_tab("/?level=seniors&week=1")
  tab.resize(360, 740)
  expect not tab.overflows_horizontally(css("html"))
  expect not tab.overflows_horizontally(css(".exit-table"))
}

test "on a phone, the day's start and length can be changed beside the ring" {
  tab = open_tab("/")
  tab.resize(360, 740)
  tab.click("Tuesday")
  tab.type("Beats to try", "7")
  tab.type("Start to try", "Fay")
  expect read_row(tab, 2) == "2nd ? 1st Won ? Fay 7"
}

test "on a phone, the ring is scrolled into view for the show" {
  tab = open_tab("/")
  tab.resize(360, 740)
  solve_monday(tab)
  wait(1s)
  ring = tab.bounding_box(css(".ring"))
  expect ring.y >= 0.0 and ring.y + ring.height <= 740.0
}
