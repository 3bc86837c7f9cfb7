// Where keys take the focus. How it looks is checked by the scripts in test/.
import test_tabs { BrowserTab, css, open_tab, role, wait }
import ./playing {
  fill, is_trying, read_row, seniors_7, solve_monday, solve_tuesday, solve_wednesday, solve_week,
  square, try_game,
}
import ./words/reader { days }

with test_tabs

// Moves the focus as a person does, through each control on the way.
fn walk_to(tab: BrowserTab, target: Str, key: Str = "tab") {
  for _ in 0..100 {
    if tab.is_focused(target) { return }
    tab.press(key)
  }

  expect tab.is_focused(target)
}

test "going back from Tuesday's cell to the eraser rubs out Tuesday" {
  tab = open_tab("/")
  solve_monday(tab)
  fill(tab, "Tuesday", "Beats 7")
  walk_to(tab, role(:button, "Rub out this row"), key: "shift+tab")
  tab.press("enter")
  expect read_row(tab, 1) == "2nd 1st 3rd Won 4th Pip 4"
  expect read_row(tab, 2) == "2nd ? 1st Won ? ? ?"
}

test "whichever day is chosen, Tab reaches all that works on it, and never opens another" {
  set_time_limit(120s)
  day = days[each(0..5)]
  tab = open_tab(seniors_7)
  walk_to(tab, day)
  tab.press("enter")
  columns = tab.texts(css("thead th")).filter(column => tab.is_visible("{column} on {day}"))
  expect columns.size == 8

  always(
    () => tab.is_visible("{day}’s gossip"),
    () => {
      for column in columns { walk_to(tab, "{column} on {day}") }
      for control in [
        "Less gossip", "Try a game", "Cross off 3", "Cross off Pip", "Hint", "1st count",
      ] {
        walk_to(tab, control)
      }

      walk_to(tab, css(".player.smallest"))
      walk_to(tab, "How to play", key: "shift+tab")
    },
  )
}

test "an arrow keeps the focus when it opens the first or the last week, or is tabbed to from there" {
  (from, typed, key, week, arrow) = each(
    (1, "9999", "tab", 9999, "Next week"),
    (5, "1", "shift+tab", 1, "Previous week"),
    (9998, "", "enter", 9999, "Next week"),
    (2, "", "enter", 1, "Previous week"),
  )
  tab = open_tab("/?level=infants&week={from}")
  if typed.is_empty() { tab.focus(arrow) } else { tab.type("Week", typed) }
  tab.press(key)
  wait(100ms)
  expect tab.bounding_box(arrow).y >= 0.0 and tab.is_disabled(arrow) and tab.is_focused(arrow)
  tab.press("enter")
  expect tab.address() == "/?level=infants&week={week}"
}

test "keys that go on to another day or week are taken to its button, and Tab to its first cell" {
  tab = open_tab("/")
  solve_monday(tab)
  tab.press_in("On to Tuesday", "enter")
  tab.press("tab")
  expect tab.is_focused("Fay on Tuesday")
  solve_tuesday(tab)
  solve_wednesday(tab)
  tab.press_in("On to week 2", "space")
  expect tab.is_focused("Monday") and tab.value("Week") == "2"
  tab.press("tab")
  expect tab.is_focused("Ben on Monday")
}

// Monday is solved by its fifth step, so these keys take it through every stage.
test "whichever button has the focus as the work is undone and redone, it keeps it" {
  set_time_limit(5m)
  tab = open_tab("/")
  solve_monday(tab)
  tab.click("Undo")
  var lost = List<Text>()
  for name in buttons_on(tab.screen()) {
    if name == "Previous week" { continue }
    if tab.is_disabled(name) { tab.press("ctrl+shift+z") }
    tab.focus(name)
    for (key, times) in [("ctrl+z", 5), ("ctrl+shift+z", 5), ("ctrl+z", 1)] {
      for _ in 0..times { tab.press(key) }
      if not tab.is_focused(name) and not lost.has(name) { lost.push(name) }
    }
  }

  expect lost == []
}

// A screen has buttons as "[Undo]" or "[Redo, disabled]". The grid's and the ring's have their own
// tests.
fn buttons_on(screen: Str) -> List<Text> {
  labels: List<Text> =
    screen.split('[').list()[1..].map(it => "{it.cut(']').0.cut(',').0.cut(':').0}")
  labels.filter(
    it => not it.contains("beats from")
      and not it.starts_with("Cross off ")
      and not it.starts_with("Count out")
  )
}

test "a button that has done all that it can keeps the focus, does no more, and is left by Tab" {
  set_time_limit(120s)
  name = role(:button, each("Undo", "Redo", "Rub out this row", "Hint"))
  tab = open_tab("/")
  fill(tab, "Monday", "Ben 2nd, Gus 3rd")
  tab.click("Undo")
  while tab.is_enabled(name) { tab.press_in(name, "enter") }
  wait(1m)
  tab.press("escape")  // This puts its tooltip away.
  before = tab.screen()
  for key in ["enter", "space"] { tab.press(key) }
  expect tab.is_focused(name) and tab.screen() == before
  for key in ["tab", "shift+tab"] { tab.press(key) }
  expect not tab.is_focused(name)
}

test "the squares are one Tab stop, with arrows between them that stop at the edges" {
  tab = open_tab("/")
  tab.press_in("Cross off Ben", "tab")
  for (key, game) in [
    ("left", "3 beats from Ben"),
    ("up", "3 beats from Ben"),
    ("right", "4 beats from Ben"),
    ("down", "4 beats from Fay"),
    ("ctrl+end", "12 beats from Ivy"),
    ("right", "12 beats from Ivy"),
    ("down", "12 beats from Ivy"),
    ("left", "11 beats from Ivy"),
  ] {
    tab.press(key)
    expect tab.is_focused(square(game)) and tab.count(css(".square[tabindex='0']")) == 1
  }

  tab.press(each("enter", "space"))
  expect tab.is_focused("11 beats from Ivy, crossed off")
  tab.press("tab")
  expect tab.is_focused("Hint")
  tab.press("shift+tab")
  expect tab.is_focused(square("11 beats from Ivy"))
}

test "a square keeps the focus as Undo opens another day, and a solved week's board takes it" {
  tab = open_tab("/")
  solve_week(tab)
  expect tab.count(css(".rough-book")) == 0
  tab.click("Undo")
  tab.click("Monday")
  tab.press_in(square("5 beats from Gus"), "ctrl+z")
  expect tab.is_visible("Wednesday’s gossip") and tab.is_focused(square("5 beats from Gus"))
  for _ in 0..2 { tab.press("ctrl+shift+z") }
  expect tab.count(css(".rough-book")) == 0 and tab.is_focused(css(".gossip"))
}

test "keys can cross off and try, and the focus comes back to the square" {
  tab = open_tab("/")
  tab.press_in(square("3 beats from Ben"), "x")
  expect tab.is_focused("3 beats from Ben, crossed off")
  tab.press("right")
  tab.press("t")
  wait(1m)
  expect tab.is_focused("4 beats from Ben, crossed off")
  tab.press("down")
  tab.press("t")
  tab.press_in("Skip", "enter")
  expect tab.is_focused("Put it away")
  tab.press("enter")
  expect tab.is_focused("4 beats from Fay, crossed off")
}

test "the focus stays by the ring if a try's button goes by itself" {
  tab = open_tab("/")
  try_game(tab, "3 beats from Ben")
  tab.focus("Skip")
  wait(1m)
  expect tab.is_focused(css(".buttons"))
  tab.press_in("Put it away", "ctrl+z")
  expect tab.is_focused(css(".buttons")) and not is_trying(tab)
}

test "writing in the week's last game keeps the focus, and the work" {
  tab = open_tab("/")
  solve_monday(tab)
  solve_tuesday(tab)
  tab.click("Wednesday")
  tab.press_in(square("8 beats from Pip"), "t")
  wait(1m)
  tab.press_in("Write it in", "enter")
  expect tab.is_visible("Caught out!") and tab.is_focused("Act it out")
  tab.reload()
  expect tab.is_visible("Caught out!")
}
