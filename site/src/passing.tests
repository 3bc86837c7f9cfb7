// Keys may solve a row on their way to another option, so they leave the page where it is.
import test_tabs { BrowserTab, css, open_tab, wait }
import ./playing { fill, games_left, read_caption, solve_monday, solve_tuesday, square }

with test_tabs

// How far down the page is scrolled, once any scrolling has had time to end.
fn scrolled(tab: BrowserTab) -> F64 {
  wait(500ms)
  -tab.bounding_box(css("html")).y
}

test "arrowing past the answer, or to it, doesn't scroll to the ring" {
  tab = open_tab("/")
  tab.resize(800, 700)
  fill(tab, "Monday", "Ben 2nd, Gus 3rd, Ivy 4th, Start Pip")
  for _ in 0..4 { tab.press_in("Beats on Monday", "down") }
  expect tab.value("Beats on Monday") == "6" and tab.is_focused("Beats on Monday")
  expect scrolled(tab) == 0.0
  for _ in 0..2 { tab.press("up") }
  expect read_caption(tab) == "Monday is solved! It was rigged with 4 beats from Pip."
  expect scrolled(tab) == 0.0 and tab.count(css(".pointed_at")) == 1
}

test "arrowing past the week's last answer leaves Try a game picked" {
  tab = open_tab("/")
  solve_monday(tab)
  solve_tuesday(tab)
  tab.click("Wednesday")
  tab.click("Try a game")
  fill(tab, "Wednesday", "Ben 1st, Ivy 2nd, Fay 4th, Start Pip")
  for _ in 0..7 { tab.press_in("Beats on Wednesday", "down") }
  expect tab.value("Beats on Wednesday") == "9"
  expect tab.attribute("Try a game", "aria-pressed") == "true"
  tab.click(square("8 beats from Pip"))
  tab.click("Skip")
  expect read_caption(tab) == "That fits the table. Does it fit the gossip?"
  expect games_left(tab) == "50 games left"
}
