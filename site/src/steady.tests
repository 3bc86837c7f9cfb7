// Nothing moves from under the pointer as a hint's words come, change or go.
import test_tabs { BrowserTab, css, open_tab, wait }
import ./playing { games_left, read_row, scroll_to_foot, square }

with test_tabs

const seniors_7 = "/?level=seniors&week=7"

fn press_twice_without_moving(tab: BrowserTab, target: Str, after_first: fn()) {
  tab.hover(target)
  tab.pointer_down()
  tab.pointer_up()
  wait(500ms)
  after_first()
  tab.pointer_down()
  tab.pointer_up()
}

test "pressing Hint twice at the foot of the page takes two hints" {
  set_time_limit(120s)
  tab = open_tab(seniors_7)
  (width, height) = each((1280, 800), (1366, 650))
  tab.resize(width, height)
  for _ in 0..5 { tab.click("Hint") }
  scroll_to_foot(tab)
  press_twice_without_moving(tab, css(".hint button svg"), () => {
    expect tab.texts(css(".advice")) == ["Only one length is left: 6 beats."]
  })

  expect read_row(tab, 1).ends_with("Pip 6") and games_left(tab) == "8 games left"
  expect tab.texts(css(".advice")) == ["To send Ivy out 1st, 6 beats have to start on Pip."]
}

test "pressing a square twice at the foot of the page takes its cross back" {
  set_time_limit(120s)
  tab = open_tab(seniors_7)
  tab.resize(1280, 800)
  for _ in 0..2 { tab.click("Hint") }
  scroll_to_foot(tab)
  expect games_left(tab) == "32 games left"
  press_twice_without_moving(tab, square("6 beats from Pip"), () => {
    expect games_left(tab) == "31 games left"
  })

  expect games_left(tab) == "32 games left"
}
