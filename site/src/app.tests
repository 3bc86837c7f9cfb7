import test_tabs { css, open_tab }
import ./playing { fill, read_row, solve_monday }

with test_tabs

test "the table opens with a few exits, and with Pip winning every game" {
  tab = open_tab("/")
  expect tab.texts(css("thead th")) == ["Game", "Ben", "Fay", "Gus", "Pip", "Ivy", "Start", "Beats"]
  expect read_row(tab, 1) == "? 1st ? Won ? ? ?"
  expect read_row(tab, 2) == "2nd ? 1st Won ? ? ?"
  expect read_row(tab, 3) == "? ? 3rd Won ? ? ?"
}

test "the gossip follows the row that's being worked on" {
  tab = open_tab("/")
  expect tab.texts(css("q")) == [
    "That rhyme had an even number of beats. I marched to it.",
    "There were fewer than 5 beats. Cross my heart.",
  ]
  tab.click("Tuesday")
  expect tab.texts(css("q")) == ["It started on whoever was out 2nd on Monday."]
  fill(tab, "Wednesday", "Beats 8")
  expect tab.is_visible("Wednesday’s gossip")
  expect tab.texts(css(".teller")) == ["Pip", "Mei, watching", "Gus", "Cal, watching"]
}

test "a position that's given to a second child is taken from the first" {
  tab = open_tab("/")
  fill(tab, "Monday", "Ben 2nd, Gus 2nd, Ivy 4th")
  expect read_row(tab, 1) == "? 1st 2nd Won 4th ? ?"
  fill(tab, "Monday", "Ivy ?")
  expect read_row(tab, 1) == "? 1st 2nd Won ? ? ?"
}

test "a row is ticked only while it's right" {
  tab = open_tab("/")
  solve_monday(tab)
  expect read_row(tab, 1) == "2nd 1st 3rd Won 4th Pip 4"
  expect (tab.count(css(".day .right")), tab.count(css(".day .wrong"))) == (1, 0)
  fill(tab, "Monday", "Beats 5")
  expect (tab.count(css(".day .right")), tab.count(css(".day .wrong"))) == (0, 1)
}

test "lengths are crossed off for one day at a time" {
  tab = open_tab("/")
  for beats in [3, 5, 7, 5] { tab.click("Cross off {beats}") }
  expect tab.texts(css(".length[aria-pressed=true]")) == ["3", "7"]
  tab.click("Tuesday")
  expect tab.count(css(".length[aria-pressed=true]")) == 0
}

test "each hint takes one step and says why, until the row is solved" {
  tab = open_tab("/")
  tab.click("Hint")
  expect tab.texts(css(".length[aria-pressed=true]")) == ["3", "5", "7", "9", "11"]
  for _ in 0..6 { tab.click("Hint") }
  expect read_row(tab, 1) == "2nd 1st 3rd Won 4th Pip 4" and tab.is_disabled("Hint")

  tab.click("On to Tuesday")
  expect tab.count(css(".advice")) == 0
  tab.click("Hint")
  expect tab.texts(css(".advice")) == [
    "Once Gus is out, the last beat has to land on Ben. So it can’t be 4, 5, 6, 8, 9, 10 or 12.",
  ]
}

test "a hint doesn't lean on a day that hasn't been solved" {
  tab = open_tab("/")
  tab.click("Tuesday")
  tab.click("Hint")
  expect tab.texts(css(".advice")) == ["This gossip mentions Monday, so solve that row first."]
  expect tab.count(css(".length[aria-pressed=true]")) == 0
}

test "the rules can be read and put away" {
  tab = open_tab("/")
  tab.click("How to play")
  expect tab.has_text(css("dialog"), "3 to 12 beats")
  tab.click("Back to the playground")
  expect tab.count(css("dialog")) == 0
}
