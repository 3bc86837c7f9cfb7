// The table: what it prints, what its cells offer and write, and how its rows are marked.
import test_tabs { css, open_tab }
import ./playing { fill, read_row, seniors_7, solve_monday }

with test_tabs

test "the table opens with a few exits, and with Pip winning every game" {
  tab = open_tab("/")
  expect tab.texts(css("thead th")) == ["Game", "Ben", "Fay", "Gus", "Pip", "Ivy", "Start", "Beats"]
  expect read_row(tab, 1) == "? 1st ? Won ? ? ?"
  expect read_row(tab, 2) == "2nd ? 1st Won ? ? ?"
  expect read_row(tab, 3) == "? ? 3rd Won ? ? ?"
}

test "going to a cell opens its day, before anything is picked" {
  tab = open_tab("/")
  tab.click("Start on Tuesday")
  expect tab.is_visible("Tuesday’s gossip")
}

test "a position that's given to a second child is taken from the first" {
  tab = open_tab("/")
  fill(tab, "Monday", "Ben 2nd, Gus 2nd, Ivy 4th")
  expect read_row(tab, 1) == "? 1st 2nd Won 4th ? ?"
  fill(tab, "Monday", "Ivy ?")
  expect read_row(tab, 1) == "? 1st 2nd Won ? ? ?"
}

test "a row is ticked only while it's right" {
  tab = open_tab("/")
  solve_monday(tab)
  expect read_row(tab, 1) == "2nd 1st 3rd Won 4th Pip 4"
  expect (tab.count(css(".day .right")), tab.count(css(".day .wrong"))) == (1, 0)
  fill(tab, "Monday", "Beats 5")
  expect (tab.count(css(".day .right")), tab.count(css(".day .wrong"))) == (0, 1)
}

test "a row that counts out properly but breaks the gossip is marked wrong" {
  tab = open_tab("/")
  fill(tab, "Monday", "Gus 2nd, Ivy 3rd, Ben 4th, Start Gus, Beats 5")
  expect (tab.count(css(".day .right")), tab.count(css(".day .wrong"))) == (0, 1)
}

test "the cells offer every start, every length and every position that isn't printed" {
  tab = open_tab(seniors_7)
  (column, options) = each(
    ("Start", "? Ada Dot Eli Gus Ivy Joe Mei Pip"),
    ("Beats", "? 3 4 5 6 7 8 9 10 11 12"),
    ("Mei", "? 1st 2nd 3rd 5th 6th 7th"),
  )
  expect tab.texts(css("[aria-label='{column} on Thursday'] option")).join(" ") == options
}
