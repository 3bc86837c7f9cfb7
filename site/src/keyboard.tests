// These move the focus as a person does, through each control on the way.
import test_tabs { BrowserTab, css, open_tab, role, wait }
import ./playing { fill, read_row, solve_monday }
import ./words/reader { days }

with test_tabs

fn walk_to(tab: BrowserTab, target: Str, key: Str = "tab") {
  for _ in 0..100 {
    if tab.is_focused(target) { return }
    tab.press(key)
  }

  expect tab.is_focused(target)
}

test "going back from Tuesday's cell to the eraser rubs out Tuesday" {
  tab = open_tab("/")
  solve_monday(tab)
  fill(tab, "Tuesday", "Beats 7")
  walk_to(tab, role(:button, "Rub out this row"), key: "shift+tab")
  tab.press("enter")
  expect read_row(tab, 1) == "2nd 1st 3rd Won 4th Pip 4"
  expect read_row(tab, 2) == "2nd ? 1st Won ? ? ?"
}

test "whichever day is chosen, Tab reaches all that works on it, and never turns to another" {
  set_time_limit(120s)
  day = days[each(0..5)]
  tab = open_tab("/?level=seniors&week=7")
  walk_to(tab, day)
  tab.press("enter")
  columns = tab.texts(css("thead th")).filter(column => tab.is_visible("{column} on {day}"))
  expect columns.size == 8

  always(
    () => tab.is_visible("{day}’s gossip"),
    () => {
      for column in columns { walk_to(tab, "{column} on {day}") }
      for control in [
        "Less gossip", "Try a game", "Cross off 3", "Cross off Pip", "Hint", "1st count",
      ] {
        walk_to(tab, control)
      }

      walk_to(tab, css(".player.smallest"))
      walk_to(tab, "How to play", key: "shift+tab")
    },
  )
}

test "a cell writes in its own row, even if Undo has turned to another" {
  tab = open_tab("/")
  fill(tab, "Tuesday", "Beats 7")
  tab.press_in("Beats on Monday", "ctrl+z")
  expect tab.is_visible("Tuesday’s gossip")
  tab.press("down")
  expect (tab.value("Beats on Monday"), tab.value("Beats on Tuesday")) == ("3", "")
}

test "an arrow keeps the focus when it opens the first or the last week, or is tabbed to from there" {
  (from, typed, key, week, arrow) = each(
    (1, "9999", "tab", 9999, "Next week"),
    (5, "1", "shift+tab", 1, "Previous week"),
    (9998, "", "enter", 9999, "Next week"),
    (2, "", "enter", 1, "Previous week"),
  )
  tab = open_tab("/?level=infants&week={from}")
  if typed.is_empty() { tab.focus(arrow) } else { tab.type("Week", typed) }
  tab.press(key)
  wait(100ms)
  expect tab.bounding_box(arrow).y >= 0.0 and tab.is_disabled(arrow) and tab.is_focused(arrow)
  tab.press("enter")
  expect tab.address() == "/?level=infants&week={week}"
}
