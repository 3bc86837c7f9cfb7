// Keys change a closed select at each option that they pass.
import random
import test_tabs { BrowserTab, css, open_tab }
import ./playing { fill, read_row }

with test_tabs

test "arrowing down to 4th leaves the children who are 2nd and 3rd" {
  tab = open_tab("/")
  fill(tab, "Monday", "Ben 2nd, Gus 3rd")
  for _ in 0..3 { tab.press_in("Ivy on Monday", "down") }
  expect read_row(tab, 1) == "2nd 1st 3rd Won 4th ? ?"
}

test "typing 12 leaves 10 crossed off" {
  tab = open_tab("/")
  tab.click("Cross off 10")
  for key in ["1", "2"] { tab.press_in("Beats on Monday", key) }
  expect tab.value("Beats on Monday") == "12"
  expect tab.texts(css(".length[aria-pressed=true]")) == ["10"]
}

fn open_half_done(browser: Str) -> BrowserTab {
  tab = open_tab("/", browser: browser)
  fill(tab, "Monday", "Ben 2nd, Gus 3rd, Beats 5")
  for beats in [3, 4, 6, 8] { tab.click("Cross off {beats}") }
  tab
}

fn read_work(tab: BrowserTab) -> (Text, List<Text>) {
  (read_row(tab, 1), tab.texts(css(".length[aria-pressed=true]")))
}

test "wherever the keys stop in a cell, the row is as if that option was picked at once" {
  set_time_limit(120s)
  cell = "{each("Ben", "Gus", "Ivy", "Start", "Beats")} on Monday"
  options = "[aria-label='{cell}'] option"
  (keyed, direct) = (open_half_done("keyed"), open_half_done("direct"))
  half_done = direct.stored(:local, "tables")
  for key in ["down", "up", "down"] {
    for _ in 1..keyed.count(css(options)) {
      keyed.press_in(cell, key)
      direct.type(cell, keyed.texts(css("{options}[value='{keyed.value(cell)}']"))[0])
      expect read_work(keyed) == read_work(direct)
      expect keyed.stored(:local, "tables") == direct.stored(:local, "tables")
      direct.store(:local, "tables", half_done)
    }
  }
}

test "a child who was pushed out stays out, once the cell is left or clicked again" {
  tab = open_tab("/")
  fill(tab, "Monday", "Ben 2nd")
  tab.press_in("Gus on Monday", "down")
  if each(true, false) { tab.press("tab") } else { tab.click("Gus on Monday") }
  fill(tab, "Monday", "Gus 3rd")
  expect read_row(tab, 1) == "? 1st 3rd Won ? ? ?"
}

test "a second pick keeps what another tab has written since the first" {
  tab = open_tab("/")
  tab.press_in("Gus on Monday", "down")
  tab.store(:local, "tables", `{"infants 1":[{"exits":[1,2],"beats":6}]}`)
  tab.press("down")
  expect read_row(tab, 1) == "? 1st 3rd Won ? ? 6"
}

test "a second pick keeps a cross that was made while the cell kept the focus" {
  tab = open_tab("/")
  tab.press_in("Gus on Monday", "down")
  tab.fire_event("Cross off 9", "click")
  tab.press("down")
  expect read_work(tab) == ("? 1st 3rd Won ? ? ?", ["9"])
}

// Redoes all that it can, and then gives the work at each step back to the first.
fn read_steps(tab: BrowserTab) -> List<(Text, List<Text>)> {
  var steps: List<(Text, List<Text>)> = [read_work(tab)]
  for way in ["Redo", "Undo"] {
    while tab.is_enabled(way) {
      tab.click(way)
      steps.push(read_work(tab))
    }
  }

  steps
}

type Ending = leave | press | undo | cross | other_tab

fn end_run(tab: BrowserTab, cell: Str, ending: Ending) {
  match ending {
    :leave => tab.press_in(cell, "tab")
    :press => tab.fire_event(cell, "pointerdown")
    :undo => tab.press_in(cell, "ctrl+z")
    :cross => tab.fire_event("Cross off 9", "click")
    :other_tab => tab.store(:local, "tables", `{"infants 1":[{"exits":[1,0,2],"beats":7}]}`)
  }
}

test "however runs of keys go and end, the steps to undo and redo are those of picking at once" {
  set_time_limit(120s)
  var rng = random.new(each(0..12)), cell: Text = "Ivy on Monday"
  (keyed, direct) = (open_half_done("keyed"), open_half_done("direct"))
  for _ in 0..5 {
    if rng.below(2) == 0 {
      cell = "{["Ben", "Gus", "Ivy", "Start", "Beats"][rng.below(5)]} on Monday"
    }

    // Half of the runs come back as far as they went, and a Redo that isn't there ends none.
    (there, back) = if rng.below(3) == 0 { ("up", "down") } else { ("down", "up") }
    distance = 1 + rng.below(3)
    for _ in 0..distance { keyed.press_in(cell, there) }
    if keyed.is_disabled("Redo") { keyed.press("ctrl+shift+z") }
    for _ in 0..if rng.below(2) == 0 { distance } else { rng.below(distance) } { keyed.press(back) }
    if keyed.value(cell) != direct.value(cell) {
      direct.type(cell, keyed.texts(css("[aria-label='{cell}'] [value='{keyed.value(cell)}']"))[0])
    }

    for way in ["Undo", "Redo"] { expect keyed.is_enabled(way) == direct.is_enabled(way) }
    ending = [Ending.leave, :press, :undo, :undo, :cross, :other_tab][rng.below(6)]
    end_run(keyed, cell, ending)
    direct.press_in(cell, "tab")
    end_run(direct, cell, ending)
    expect read_work(keyed) == read_work(direct)
  }

  expect read_steps(keyed) == read_steps(direct)
}
