// Keys change a closed select at each option that they pass.
import test_tabs { BrowserTab, css, open_tab }
import ./playing { fill, read_row }

with test_tabs

test "arrowing down to 4th leaves the children who are 2nd and 3rd" {
  tab = open_tab("/")
  fill(tab, "Monday", "Ben 2nd, Gus 3rd")
  for _ in 0..3 { tab.press_in("Ivy on Monday", "down") }
  expect read_row(tab, 1) == "2nd 1st 3rd Won 4th ? ?"
}

test "typing 12 leaves 10 crossed off" {
  tab = open_tab("/")
  tab.click("Cross off 10")
  for key in ["1", "2"] { tab.press_in("Beats on Monday", key) }
  expect tab.value("Beats on Monday") == "12"
  expect tab.texts(css(".length[aria-pressed=true]")) == ["10"]
}

fn open_half_done(browser: Str) -> BrowserTab {
  tab = open_tab("/", browser: browser)
  fill(tab, "Monday", "Ben 2nd, Gus 3rd, Beats 5")
  for beats in [3, 4, 6, 8] { tab.click("Cross off {beats}") }
  tab
}

fn read_work(tab: BrowserTab) -> (Text, List<Text>) {
  (read_row(tab, 1), tab.texts(css(".length[aria-pressed=true]")))
}

test "wherever the keys stop in a cell, the row is as if that option was picked at once" {
  set_time_limit(120s)
  cell = "{each("Ben", "Gus", "Ivy", "Start", "Beats")} on Monday"
  options = "[aria-label='{cell}'] option"
  (keyed, direct) = (open_half_done("keyed"), open_half_done("direct"))
  half_done = direct.stored(:local, "tables")
  for key in ["down", "up", "down"] {
    for _ in 1..keyed.count(css(options)) {
      keyed.press_in(cell, key)
      direct.type(cell, keyed.texts(css("{options}[value='{keyed.value(cell)}']"))[0])
      expect read_work(keyed) == read_work(direct)
      expect keyed.stored(:local, "tables") == direct.stored(:local, "tables")
      direct.store(:local, "tables", half_done)
    }
  }
}

test "a child who was pushed out stays out, once the cell is left or clicked again" {
  tab = open_tab("/")
  fill(tab, "Monday", "Ben 2nd")
  tab.press_in("Gus on Monday", "down")
  if each(true, false) { tab.press("tab") } else { tab.click("Gus on Monday") }
  fill(tab, "Monday", "Gus 3rd")
  expect read_row(tab, 1) == "? 1st 3rd Won ? ? ?"
}

test "a second pick keeps what another tab has written since the first" {
  tab = open_tab("/")
  tab.press_in("Gus on Monday", "down")
  tab.store(:local, "tables", `{"infants 1":[{"exits":[1,2],"beats":6}]}`)
  tab.press("down")
  expect read_row(tab, 1) == "? 1st 3rd Won ? ? 6"
}

test "a second pick keeps a cross that was made while the cell kept the focus" {
  tab = open_tab("/")
  tab.press_in("Gus on Monday", "down")
  tab.fire_event("Cross off 9", "click")
  tab.press("down")
  expect read_work(tab) == ("? 1st 3rd Won ? ? ?", ["9"])
}
