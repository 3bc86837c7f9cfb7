// Keys change a closed select at each option that they pass.
import test_tabs { css, open_tab }
import ./playing { fill, read_row }

with test_tabs

test "arrowing down to 4th leaves the children who are 2nd and 3rd" {
  tab = open_tab("/")
  fill(tab, "Monday", "Ben 2nd, Gus 3rd")
  for _ in 0..3 { tab.press_in("Ivy on Monday", "down") }
  expect read_row(tab, 1) == "2nd 1st 3rd Won 4th ? ?"
}

test "typing 12 leaves 10 crossed off" {
  tab = open_tab("/")
  tab.click("Cross off 10")
  for key in ["1", "2"] { tab.press_in("Beats on Monday", key) }
  expect tab.value("Beats on Monday") == "12"
  expect tab.texts(css(".length[aria-pressed=true]")) == ["10"]
}
