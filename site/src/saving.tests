import test_tabs { css, open_tab }
import ./playing { fill, read_row, solve_monday }

with test_tabs

test "after a reload, the work is still there and the first unsolved day is open" {
  tab = open_tab("/")
  solve_monday(tab)
  fill(tab, "Tuesday", "Ivy 3rd")
  tab.click("Cross off 7")
  tab.reload()
  expect read_row(tab, 1) == "2nd 1st 3rd Won 4th Pip 4"
  expect read_row(tab, 2) == "2nd ? 1st Won 3rd ? ?"
  expect tab.texts(css(".length[aria-pressed=true]")) == ["7"]
}

test "each puzzle keeps its own work, and each level its own week" {
  tab = open_tab("/")
  fill(tab, "Monday", "Beats 6")
  tab.click("Juniors")
  expect tab.value("Beats on Monday") == ""
  fill(tab, "Monday", "Beats 7")
  tab.click("Next week")
  expect tab.value("Beats on Monday") == ""
  tab.click("Infants")
  expect tab.value("Beats on Monday") == "6"
  tab.click("Juniors")
  expect open_tab("/").address() == "/?level=juniors&week=2"
}

test "two tabs share one table" {
  (one, other) = (open_tab("/"), open_tab("/"))
  fill(one, "Monday", "Beats 6")
  fill(other, "Monday", "Start Gus")
  expect read_row(one, 1) == "? 1st ? Won ? Gus 6"
  expect read_row(other, 1) == read_row(one, 1)
}

test "the puzzle can be played when storage is damaged or full" {
  tab = open_tab("/")
  tab.store(:local, "tables", "[oops")
  tab.set_storage_full(true)
  tab.reload()
  solve_monday(tab)
  expect read_row(tab, 1) == "2nd 1st 3rd Won 4th Pip 4"
}
