// The page as a whole. README.md says which file has the tests of each other subject.
import test_tabs { css, open_tab, wait }
import ./playing { cross_off, games_left, read_caption, read_row, square, try_game }

with test_tabs

test "the first day can be solved as README.md shows" {
  set_time_limit(120s)
  tab = open_tab("/")
  tab.resize(1280, 800)
  cross_off(tab, "3 5 6 7 8 9 10 11 12")
  expect games_left(tab) == "5 games left"
  try_game(tab, "4 beats from Ben")
  wait(1m)
  expect read_caption(tab) == "Beat 4 lands on Pip, who wasn’t out 1st."
  expect games_left(tab) == "4 games left"
  tab.click(square("4 beats from Pip"))
  wait(1m)
  tab.click("Write it in")
  expect read_row(tab, 1) == "2nd 1st 3rd Won 4th Pip 4" and games_left(tab) == "4 games left"
  expect read_caption(tab) == "Monday is solved! It was rigged with 4 beats from Pip."
}

test "the rules can be read and put away" {
  tab = open_tab("/")
  tab.click("How to play")
  expect tab.has_text(css("dialog"), "3 to 12 beats")
  expect tab.has_text(css("dialog"), "The rough book") and tab.has_text(css("dialog"), "Try a game")
  expect tab.has_text(css("dialog"), "switch on “Less gossip”")
  tab.click("Back to the playground")
  expect tab.count(css("dialog")) == 0
}

test "no run of clicks breaks the page" {
  set_time_limit(5m)
  simulate(only: [], () => open_tab("/").run_random_steps(60))
}
