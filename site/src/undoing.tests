// Undo, Redo and rubbing out a row. Undoing a run of picks is in key_runs.tests.
import test_tabs { css, open_tab }
import ./playing { fill, read_row, solve_monday }

with test_tabs

test "Undo brings back a child who was pushed out of a position, and opens their day" {
  tab = open_tab("/")
  fill(tab, "Monday", "Ben 2nd, Gus 2nd")
  tab.click("Tuesday")
  tab.click("Undo")
  expect read_row(tab, 1) == "2nd 1st ? Won ? ? ?" and tab.is_visible("Monday’s gossip")
  tab.press("ctrl+shift+z")
  expect read_row(tab, 1) == "? 1st 2nd Won ? ? ?"
  for _ in 0..3 { tab.press("ctrl+z") }
  tab.reload()
  expect read_row(tab, 1) == "? 1st ? Won ? ? ?"
}

test "a Redo that solves another day's row goes to it, and starts no show" {
  tab = open_tab("/")
  solve_monday(tab)
  for button in ["Skip", "Undo"] { tab.click(button) }
  expect read_row(tab, 1) == "2nd 1st 3rd Won 4th Pip ?"
  for button in ["Tuesday", "Redo"] { tab.click(button) }
  expect tab.is_visible("Monday’s gossip") and tab.count(css(".day .right")) == 1
  expect tab.texts(css(".winner .name")) == ["Pip"] and tab.count(css(".winner .crown")) == 1
  expect tab.count(css(".hand")) == 0 and tab.is_visible("Act it out")
}

test "rubbing out a row leaves the others, and can be undone" {
  tab = open_tab("/")
  fill(tab, "Tuesday", "Beats 7")
  solve_monday(tab)
  tab.click("Rub out this row")
  expect (read_row(tab, 1), read_row(tab, 2)) == ("? 1st ? Won ? ? ?", "2nd ? 1st Won ? ? 7")
  expect tab.count(css(".pointed_at")) == 0
  tab.click("Undo")
  expect read_row(tab, 1) == "2nd 1st 3rd Won 4th Pip 4"
}

test "Undo reaches neither another week nor another tab's work" {
  tab = open_tab("/")
  fill(tab, "Monday", "Beats 6")
  fill(open_tab("/"), "Monday", "Start Gus")
  expect tab.is_disabled("Undo")
  fill(tab, "Monday", "Beats 7")
  tab.click("Next week")
  expect tab.is_disabled("Undo")
}
