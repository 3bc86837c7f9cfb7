import test_tabs { css, open_tab }
import ./playing { solve_monday, solve_tuesday, solve_wednesday }

with test_tabs

test "a solved week still shows the gossip of the day that's picked" {
  tab = open_tab("/")
  solve_monday(tab)
  solve_tuesday(tab)
  solve_wednesday(tab)
  expect tab.is_visible("Caught out!") and tab.texts(css(".scrap")).size == 4
  if each(false, true) { tab.reload() }
  tab.click("Monday")
  expect tab.texts(css(".teller")) == ["Ada, watching", "Cal, watching"]
  expect tab.texts(css(".scrap q")) == [
    "That rhyme had an even number of beats. I marched to it.",
    "There were fewer than 5 beats. Cross my heart.",
  ]
  tab.click("Tuesday")
  expect tab.texts(css(".teller")) == ["Dot, watching"]
  expect tab.texts(css(".scrap q")) == ["It started on whoever was out 2nd on Monday."]
}
