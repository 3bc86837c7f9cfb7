// These move the focus as a person does, through each control on the way.
import test_tabs { BrowserTab, css, open_tab, role }
import ./playing { fill, read_row, solve_monday }

with test_tabs

fn walk_to(tab: BrowserTab, target: Str, key: Str = "tab") {
  for _ in 0..100 {
    if tab.is_focused(target) { return }
    tab.press(key)
  }

  expect tab.is_focused(target)
}

test "going back from Tuesday's cell to the eraser rubs out Tuesday" {
  tab = open_tab("/")
  solve_monday(tab)
  fill(tab, "Tuesday", "Beats 7")
  walk_to(tab, role(:button, "Rub out this row"), key: "shift+tab")
  tab.press("enter")
  expect read_row(tab, 1) == "2nd 1st 3rd Won 4th Pip 4"
  expect read_row(tab, 2) == "2nd ? 1st Won ? ? ?"
}
