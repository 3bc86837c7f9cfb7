import test_tabs { BrowserTab, open_tab }
import ./playing { fill }

with test_tabs

fn enter_week(tab: BrowserTab, text: Str) {
  tab.type("Week", text)
  tab.press("enter")
}

test "after a friend's link, typing my week's number takes me back to my work" {
  tab = open_tab("/?level=juniors&week=12")
  fill(tab, "Monday", "Beats 6")
  tab.visit("/?level=juniors&week=5000")
  expect open_tab("/").address() == "/?level=juniors&week=5000"
  enter_week(tab, "12")
  expect tab.address() == "/?level=juniors&week=12"
  expect tab.value("Beats on Monday") == "6"
  expect open_tab("/").address() == "/?level=juniors&week=12"
}
