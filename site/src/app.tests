// The page as a whole. README.md says which file has the tests of each other subject.
import test_tabs { css, open_tab }

with test_tabs

test "the rules can be read and put away" {
  tab = open_tab("/")
  tab.click("How to play")
  expect tab.has_text(css("dialog"), "3 to 12 beats")
  expect tab.has_text(css("dialog"), "The rough book") and tab.has_text(css("dialog"), "Try a game")
  expect tab.has_text(css("dialog"), "switch on “Less gossip”")
  tab.click("Back to the playground")
  expect tab.count(css("dialog")) == 0
}

test "no run of clicks breaks the page" {
  set_time_limit(5m)
  simulate(only: [], () => open_tab("/").run_random_steps(60))
}
