import test_tabs { css, open_tab }
import ./playing { cross_off, fill, games_left, read_row, solve_monday }

with test_tabs

test "Undo brings back a child who was pushed out of a position, and turns to their row" {
  tab = open_tab("/")
  fill(tab, "Monday", "Ben 2nd, Gus 2nd")
  tab.click("Tuesday")
  tab.click("Undo")
  expect read_row(tab, 1) == "2nd 1st ? Won ? ? ?" and tab.is_visible("Monday’s gossip")
  tab.press("ctrl+shift+z")
  expect read_row(tab, 1) == "? 1st 2nd Won ? ? ?"
  for _ in 0..3 { tab.press("ctrl+z") }
  tab.reload()
  expect read_row(tab, 1) == "? 1st ? Won ? ? ?"
}

test "rubbing out a row leaves the others, and can be undone" {
  tab = open_tab("/")
  fill(tab, "Tuesday", "Beats 7")
  solve_monday(tab)
  tab.click("Rub out this row")
  expect (read_row(tab, 1), read_row(tab, 2)) == ("? 1st ? Won ? ? ?", "2nd ? 1st Won ? ? 7")
  expect tab.count(css(".pointed_at")) == 0
  tab.click("Undo")
  expect read_row(tab, 1) == "2nd 1st 3rd Won 4th Pip 4"
}

test "Undo reaches neither another week nor another tab's work" {
  tab = open_tab("/")
  fill(tab, "Monday", "Beats 6")
  fill(open_tab("/"), "Monday", "Start Gus")
  expect tab.is_disabled("Undo")
  fill(tab, "Monday", "Beats 7")
  tab.click("Next week")
  expect tab.is_disabled("Undo")
}

test "arrowing past other children's exits is one step to undo and redo" {
  tab = open_tab("/")
  fill(tab, "Monday", "Ben 2nd, Gus 3rd")
  for _ in 0..3 { tab.press_in("Ivy on Monday", "down") }
  tab.press("tab")
  tab.press("ctrl+z")
  expect read_row(tab, 1) == "2nd 1st 3rd Won ? ? ?"
  tab.press("ctrl+shift+z")
  expect read_row(tab, 1) == "2nd 1st 3rd Won 4th ? ?"
}

test "undoing a typed 12 leaves 10 crossed off" {
  tab = open_tab("/")
  cross_off(tab, "10")
  for key in ["1", "2", "ctrl+z"] { tab.press_in("Beats on Monday", key) }
  expect tab.value("Beats on Monday") == "" and games_left(tab) == "45 games left"
  expect tab.texts(css(".length[aria-pressed=true]")) == ["10"]
}

test "arrowing away and back adds no step" {
  tab = open_tab("/")
  fill(tab, "Monday", "Ben 2nd")
  for key in ["down", "up", "tab"] { tab.press_in("Gus on Monday", key) }
  expect read_row(tab, 1) == "2nd 1st ? Won ? ? ?"
  tab.press("ctrl+z")
  expect read_row(tab, 1) == "? 1st ? Won ? ? ?"
}

test "arrowing away and back keeps what could be redone" {
  tab = open_tab("/")
  fill(tab, "Monday", "Ben 2nd, Beats 5, Start Fay")
  for key in ["ctrl+z", "ctrl+z", "down"] { tab.press_in("Gus on Monday", key) }
  expect tab.is_disabled("Redo")
  for key in ["up", "ctrl+shift+z", "ctrl+shift+z"] { tab.press(key) }
  expect read_row(tab, 1) == "2nd 1st ? Won ? Fay 5"
  for _ in 0..3 { tab.press("ctrl+z") }
  expect read_row(tab, 1) == "? 1st ? Won ? ? ?" and tab.is_disabled("Undo")
}
