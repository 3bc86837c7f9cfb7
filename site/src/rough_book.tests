// Crossing off lengths, starts and squares.
import test_tabs { css, open_tab, role }
import ./playing { cross_off, fill, games_left, read_row, seniors_7, solve_week, square }

with test_tabs

test "lengths are crossed off for one day at a time" {
  tab = open_tab("/")
  for beats in [3, 5, 7, 5] { tab.click("Cross off {beats}") }
  expect tab.texts(css(".length[aria-pressed=true]")) == ["3", "7"]
  tab.click("Tuesday")
  expect tab.count(css(".length[aria-pressed=true]")) == 0
}

test "lengths, starts and squares are crossed off apart, and are kept with their row" {
  set_time_limit(120s)
  tab = open_tab(seniors_7)
  expect games_left(tab) == "80 games left"
  cross_off(tab, "3 5 7 9 11")
  expect games_left(tab) == "40 games left"
  cross_off(tab, "Ada")
  expect games_left(tab) == "35 games left"
  tab.click(square("4 beats from Dot"))
  expect games_left(tab) == "34 games left"
  cross_off(tab, "4")
  expect games_left(tab) == "28 games left"
  cross_off(tab, "4")
  expect games_left(tab) == "34 games left" and tab.is_visible("4 beats from Dot, crossed off")

  tab.reload()
  expect games_left(tab) == "34 games left"
  tab.click("Tuesday")
  expect games_left(tab) == "80 games left"
  tab.click("Monday")
  tab.click("Rub out this row")
  expect games_left(tab) == "80 games left"
  tab.click("Undo")
  expect games_left(tab) == "34 games left"
}

test "nothing is both chosen and crossed off" {
  set_time_limit(120s)
  tab = open_tab(seniors_7)
  fill(tab, "Monday", "Eli 2nd")
  cross_off(tab, "Pip")
  tab.click(square("6 beats from Pip"))
  expect games_left(tab) == "70 games left"
  fill(tab, "Monday", "Start Pip")
  expect games_left(tab) == "79 games left"
  fill(tab, "Monday", "Beats 6")
  expect games_left(tab) == "80 games left"
  tab.click(square("6 beats from Pip"))
  expect games_left(tab) == "79 games left" and read_row(tab, 1) == "? ? 2nd ? 1st ? ? Won ? ?"

  cross_off(tab, "Dot")
  for _ in 0..3 { tab.press_in("Start on Monday", "down") }
  expect read_row(tab, 1) == "? ? 2nd ? 1st ? ? Won Eli ?"
  expect tab.texts(css(".starter[aria-pressed=true]")) == ["Dot"]
}

test "a start that's tapped in the ring loses its cross for good" {
  tab = open_tab("/")
  tab.click("Wednesday")
  cross_off(tab, "Ivy")
  tab.click("Start on Ivy")
  tab.press_in("Start on Wednesday", "up")
  expect games_left(tab) == "50 games left" and read_row(tab, 3) == "? ? 3rd Won ? Pip ?"
}

test "each square looks and says how it's out, down to the last game" {
  tab = open_tab("/")
  cross_off(tab, "Ben Fay Gus Pip 3 4 5 6 7 8 9 10")
  tab.click(square("11 beats from Ivy"))
  expect games_left(tab) == "1 game left" and tab.texts(role(:status)).has("1 game left")
  expect tab.name_of(css(".square:not(.out)")) == "12 beats from Ivy, still in"
  expect tab.name_of(css(".square.crossed")) == "11 beats from Ivy, crossed off"
  expect tab.is_visible("12 beats from Ben, out with its start")
  expect tab.is_visible("3 beats from Ivy, out with its length")
  expect tab.is_visible("3 beats from Ben, out with its start and length")
  cross_off(tab, "12")
  expect games_left(tab) == "No games left" and tab.count(css(".square.out")) == 50
}

test "what a square does stays as it was picked, until another week is opened" {
  tab = open_tab("/")
  tab.click("Try a game")
  solve_week(tab)
  tab.click(each("Undo", "Rub out this row"))
  expect tab.attribute("Try a game", "aria-pressed") == "true"
  tab.click("Next week")
  expect tab.attribute("Cross off", "aria-pressed") == "true"
}
