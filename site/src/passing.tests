// Keys may solve a row on their way to another option, so they leave the page where it is.
import test_tabs { BrowserTab, css, open_blank_tab, open_tab, wait }
import ./playing {
  fill, games_left, read_caption, scroll_to_foot, seniors_7, solve_by_hints, solve_monday,
  solve_tuesday, solve_week, square,
}
import ./rules/setter { set_puzzle }

with test_tabs

// How far down the page is scrolled, once any scrolling has had time to end.
fn scrolled(tab: BrowserTab) -> F64 {
  wait(500ms)
  -tab.bounding_box(css("html")).y
}

test "arrowing past the answer, or to it, doesn't scroll to the ring" {
  tab = open_tab("/")
  tab.resize(800, 700)
  fill(tab, "Monday", "Ben 2nd, Gus 3rd, Ivy 4th, Start Pip")
  for _ in 0..4 { tab.press_in("Beats on Monday", "down") }
  expect tab.value("Beats on Monday") == "6" and tab.is_focused("Beats on Monday")
  expect scrolled(tab) == 0.0
  for _ in 0..2 { tab.press("up") }
  expect read_caption(tab) == "Monday is solved! It was rigged with 4 beats from Pip."
  expect scrolled(tab) == 0.0 and tab.count(css(".pointed_at")) == 1
}

test "arrowing past the week's last answer leaves Try a game picked" {
  tab = open_tab("/")
  solve_monday(tab)
  solve_tuesday(tab)
  tab.click("Wednesday")
  tab.click("Try a game")
  fill(tab, "Wednesday", "Ben 1st, Ivy 2nd, Fay 4th, Start Pip")
  for _ in 0..7 { tab.press_in("Beats on Wednesday", "down") }
  expect tab.value("Beats on Wednesday") == "9"
  expect tab.attribute("Try a game", "aria-pressed") == "true"
  tab.click(square("8 beats from Pip"))
  tab.click("Skip")
  expect read_caption(tab) == "That fits the table. Does it fit the gossip?"
  expect games_left(tab) == "50 games left"
}

// Opens Seniors week 7 with Friday's length blank, and all else right.
fn open_nearly_solved(width: Int, height: Int) -> BrowserTab {
  var rows = List<Text>()
  for i, day in set_puzzle(:seniors, 7).days {
    exits = day.answer.order.map(seat => "{seat}").join(",")
    beats: Text = if i == 4 { "null" } else { "{day.answer.beats}" }
    rows.push("\{\"exits\":[{exits}],\"start\":{day.answer.start},\"beats\":{beats}}")
  }

  tab = open_blank_tab()
  tab.resize(width, height)
  tab.store(:local, "tables", "\{\"seniors 7\":[{rows.join(",")}]}")
  tab.visit(seniors_7)
  tab
}

test "in any window, keys go through all of a cell's options and back, and leave no trace" {
  set_time_limit(5m)
  (width, height, cell) = each(
    (1280, 900, "Beats on Friday"),
    (1366, 650, "Beats on Friday"),
    (800, 700, "Beats on Friday"),
    (800, 700, "Beats to try"),
    (390, 844, "Beats to try"),
    (320, 1500, "Beats to try"),
  )
  tab = open_nearly_solved(width, height)
  for control in ["Try a game", "3rd count"] { tab.click(control) }
  tab.press_in(square("3 beats from Ada"), "down")
  scroll_to_foot(tab)
  tab.focus(cell)
  (scroll, place, screen) = (scrolled(tab), tab.bounding_box(cell), tab.screen())
  var times_solved = 0
  for key in ["down", "up"] {
    for _ in 0..10 {
      tab.press(key)
      expect scrolled(tab) == scroll and tab.bounding_box(cell) == place and tab.is_focused(cell)
      if tab.is_visible("Caught out!") and tab.count(css(".pointed_at")) == 1 { times_solved += 1 }
    }
  }

  expect times_solved == 2 and tab.screen() == screen
  expect tab.attribute(square("3 beats from Dot"), "tabindex") == "0"
}

test "keys that spoil a solved week and mend it leave their cell where it is" {
  set_time_limit(120s)
  (width, height, cell) = each((1280, 900, "Start on Friday"), (390, 844, "Start to try"))
  tab = open_nearly_solved(width, height)
  solve_by_hints(tab)
  expect tab.is_visible("Caught out!")
  tab.click("Skip")
  scroll_to_foot(tab)
  tab.focus(cell)
  place = tab.bounding_box(cell)
  for key in ["up", "down", "up"] {
    tab.press(key)
    wait(500ms)
    expect tab.is_visible("Caught out!") == (key == "down")
    expect (tab.bounding_box(cell).y - place.y).abs() < 1.0
  }
}

test "after keys in a cell, a pick with the pointer, or Act it out, still goes to the ring" {
  tab = open_tab("/")
  tab.resize(800, 700)
  fill(tab, "Monday", "Ben 2nd, Gus 3rd, Ivy 4th, Start Pip")
  tab.press_in("Beats on Monday", "down")
  if each(true, false) {
    tab.fire_event("Beats on Monday", "pointerdown")
    fill(tab, "Monday", "Beats 4")
  } else {
    tab.press("down")
    wait(1m)
    tab.fire_event("Act it out", "click")
  }

  expect scrolled(tab) > 0.0
  ring = tab.bounding_box(css(".ring"))
  expect ring.y >= 0.0 and ring.y + ring.height <= 700.0
}

test "what a square does stays as it was picked, until another week is opened" {
  tab = open_tab("/")
  tab.click("Try a game")
  solve_week(tab)
  tab.click(each("Undo", "Rub out this row"))
  expect tab.attribute("Try a game", "aria-pressed") == "true"
  tab.click("Next week")
  expect tab.attribute("Cross off", "aria-pressed") == "true"
}
