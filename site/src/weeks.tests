// Going to another level or week by buttons and links, and reaching the end of a week.
import test_tabs { css, open_tab, wait }
import ./playing { read_row, solve_by_hints, solve_monday, solve_tuesday, solve_wednesday }
import ./words/reader { days }

with test_tabs

test "a harder level has more children and more games" {
  tab = open_tab("/")
  tab.click("Seniors")
  expect (tab.count(css(".player")), tab.count(css("tbody tr"))) == (8, 5)
  tab.click("Friday")
  tab.click("7th count")
  tab.click("Juniors")
  expect (tab.count(css(".player")), tab.count(css("tbody tr"))) == (6, 4)
  expect tab.is_visible("Monday’s gossip")
}

test "the address opens the same puzzle for a friend" {
  tab = open_tab("/")
  tab.click("Juniors")
  tab.click("Next week")
  expect tab.address() == "/?level=juniors&week=2"
  friend = open_tab(tab.address(), browser: "friend")
  expect friend.value("Week") == "2" and friend.screen() == tab.screen()
}

test "an address that names no puzzle opens the first" {
  tab = open_tab(
    each("/?level=teachers&week=2", "/?level=juniors&week=0", "/?level=juniors&week=x")
  )
  expect tab.address() == "/?level=infants&week=1" and tab.is_disabled("Previous week")
}

// Adding a fragment by hand makes a step in the history without loading the page again.
test "going back from a fragment opens the week that the address names" {
  tab = open_tab("/?level=seniors&week=5")
  tab.visit("/?level=seniors&week=5#playground")
  tab.click("Next week")
  tab.back()
  expect (tab.address(), tab.value("Week")) == ("/?level=seniors&week=5", "5")
}

test "a solved row leads on to one that isn't, and the last to next week" {
  tab = open_tab("/")
  solve_tuesday(tab)
  tab.click("On to Monday")
  solve_monday(tab)
  tab.click("On to Wednesday")
  expect tab.is_visible("Wednesday’s gossip")
  expect not tab.is_visible("Caught out!")
  solve_wednesday(tab)
  expect tab.is_visible("Caught out!")
  expect tab.texts(css(".report dd"))
    == ["Ip, dip, you skip!", "Out goes you!", "Ink, pink, pen and ink, out you slink!"]
  tab.click("On to week 2")
  expect tab.value("Week") == "2" and tab.is_disabled("Act it out")
  expect read_row(tab, 1).ends_with("? ?")
}

test "the last week can be solved by hints, and leads on to no other" {
  set_time_limit(120s)
  tab = open_tab("/?level=infants&week=9999")
  for i, beats in [3, 7, 6] {
    tab.click(days[i])
    solve_by_hints(tab)
    expect read_row(tab, i + 1).ends_with(" Gus {beats}")
  }

  wait(1m)
  expect tab.is_visible("Caught out!") and tab.count(css(".buttons button")) == 2
  expect tab.is_visible("Sound") and tab.is_visible("Act it out")
}
