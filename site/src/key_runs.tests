// Keys change a closed cell at each option that they pass. A run of such picks has to write and
// undo as if its last option had been picked at once, and leave the page where it is.
import random
import test_tabs { BrowserTab, css, open_blank_tab, open_tab, wait }
import ./playing {
  cross_off, fill, games_left, read_caption, read_row, scroll_to_foot, seniors_7, solve_by_hints,
  solve_monday, solve_tuesday, square,
}
import ./rules/setter { set_puzzle }

with test_tabs

test "arrowing down to 4th leaves the children who are 2nd and 3rd" {
  tab = open_tab("/")
  fill(tab, "Monday", "Ben 2nd, Gus 3rd")
  for _ in 0..3 { tab.press_in("Ivy on Monday", "down") }
  expect read_row(tab, 1) == "2nd 1st 3rd Won 4th ? ?"
}

test "typing 12 leaves 10 crossed off" {
  tab = open_tab("/")
  tab.click("Cross off 10")
  for key in ["1", "2"] { tab.press_in("Beats on Monday", key) }
  expect tab.value("Beats on Monday") == "12"
  expect tab.texts(css(".length[aria-pressed=true]")) == ["10"]
}

test "a cell writes in its own row, even if Undo has opened another day" {
  tab = open_tab("/")
  fill(tab, "Tuesday", "Beats 7")
  tab.press_in("Beats on Monday", "ctrl+z")
  expect tab.is_visible("Tuesday’s gossip")
  tab.press("down")
  expect (tab.value("Beats on Monday"), tab.value("Beats on Tuesday")) == ("3", "")
}

fn open_half_done(browser: Str) -> BrowserTab {
  tab = open_tab("/", browser: browser)
  fill(tab, "Monday", "Ben 2nd, Gus 3rd, Beats 5")
  for beats in [3, 4, 6, 8] { tab.click("Cross off {beats}") }
  tab
}

fn read_work(tab: BrowserTab) -> (Text, List<Text>) {
  (read_row(tab, 1), tab.texts(css(".length[aria-pressed=true]")))
}

test "wherever the keys stop in a cell, the row is as if that option was picked at once" {
  set_time_limit(120s)
  cell = "{each("Ben", "Gus", "Ivy", "Start", "Beats")} on Monday"
  options = "[aria-label='{cell}'] option"
  (keyed, direct) = (open_half_done("keyed"), open_half_done("direct"))
  half_done = direct.stored(:local, "tables")
  for key in ["down", "up", "down"] {
    for _ in 1..keyed.count(css(options)) {
      keyed.press_in(cell, key)
      direct.type(cell, keyed.texts(css("{options}[value='{keyed.value(cell)}']"))[0])
      expect read_work(keyed) == read_work(direct)
      expect keyed.stored(:local, "tables") == direct.stored(:local, "tables")
      direct.store(:local, "tables", half_done)
    }
  }
}

test "a child who was pushed out stays out, once the cell is left or clicked again" {
  tab = open_tab("/")
  fill(tab, "Monday", "Ben 2nd")
  tab.press_in("Gus on Monday", "down")
  if each(true, false) { tab.press("tab") } else { tab.click("Gus on Monday") }
  fill(tab, "Monday", "Gus 3rd")
  expect read_row(tab, 1) == "? 1st 3rd Won ? ? ?"
}

test "a second pick keeps what another tab has written since the first" {
  tab = open_tab("/")
  tab.press_in("Gus on Monday", "down")
  tab.store(:local, "tables", `{"infants 1":[{"exits":[1,2],"beats":6}]}`)
  tab.press("down")
  expect read_row(tab, 1) == "? 1st 3rd Won ? ? 6"
}

test "a second pick keeps a cross that was made while the cell kept the focus" {
  tab = open_tab("/")
  tab.press_in("Gus on Monday", "down")
  tab.fire_event("Cross off 9", "click")
  tab.press("down")
  expect read_work(tab) == ("? 1st 3rd Won ? ? ?", ["9"])
}

test "arrowing past other children's exits is one step to undo and redo" {
  tab = open_tab("/")
  fill(tab, "Monday", "Ben 2nd, Gus 3rd")
  for _ in 0..3 { tab.press_in("Ivy on Monday", "down") }
  tab.press("tab")
  tab.press("ctrl+z")
  expect read_row(tab, 1) == "2nd 1st 3rd Won ? ? ?"
  tab.press("ctrl+shift+z")
  expect read_row(tab, 1) == "2nd 1st 3rd Won 4th ? ?"
}

test "undoing a typed 12 leaves 10 crossed off" {
  tab = open_tab("/")
  cross_off(tab, "10")
  for key in ["1", "2", "ctrl+z"] { tab.press_in("Beats on Monday", key) }
  expect tab.value("Beats on Monday") == "" and games_left(tab) == "45 games left"
  expect tab.texts(css(".length[aria-pressed=true]")) == ["10"]
}

test "arrowing away and back adds no step" {
  tab = open_tab("/")
  fill(tab, "Monday", "Ben 2nd")
  for key in ["down", "up", "tab"] { tab.press_in("Gus on Monday", key) }
  expect read_row(tab, 1) == "2nd 1st ? Won ? ? ?"
  tab.press("ctrl+z")
  expect read_row(tab, 1) == "? 1st ? Won ? ? ?"
}

test "arrowing away and back keeps what could be redone" {
  tab = open_tab("/")
  fill(tab, "Monday", "Ben 2nd, Beats 5, Start Fay")
  for key in ["ctrl+z", "ctrl+z", "down"] { tab.press_in("Gus on Monday", key) }
  expect tab.is_disabled("Redo")
  for key in ["up", "ctrl+shift+z", "ctrl+shift+z"] { tab.press(key) }
  expect read_row(tab, 1) == "2nd 1st ? Won ? Fay 5"
  for _ in 0..3 { tab.press("ctrl+z") }
  expect read_row(tab, 1) == "? 1st ? Won ? ? ?" and tab.is_disabled("Undo")
}

// Redoes all that it can, and then gives the work at each step back to the first.
fn read_steps(tab: BrowserTab) -> List<(Text, List<Text>)> {
  var steps: List<(Text, List<Text>)> = [read_work(tab)]
  for way in ["Redo", "Undo"] {
    while tab.is_enabled(way) {
      tab.click(way)
      steps.push(read_work(tab))
    }
  }

  steps
}

type Ending = leave | press | undo | cross | other_tab

fn end_run(tab: BrowserTab, cell: Str, ending: Ending) {
  match ending {
    :leave => tab.press_in(cell, "tab")
    :press => tab.fire_event(cell, "pointerdown")
    :undo => tab.press_in(cell, "ctrl+z")
    :cross => tab.fire_event("Cross off 9", "click")
    :other_tab => tab.store(:local, "tables", `{"infants 1":[{"exits":[1,0,2],"beats":7}]}`)
  }
}

test "however runs of keys go and end, the steps to undo and redo are those of picking at once" {
  set_time_limit(120s)
  var rng = random.new(each(0..12)), cell: Text = "Ivy on Monday"
  (keyed, direct) = (open_half_done("keyed"), open_half_done("direct"))
  for _ in 0..5 {
    if rng.below(2) == 0 {
      cell = "{["Ben", "Gus", "Ivy", "Start", "Beats"][rng.below(5)]} on Monday"
    }

    // Half of the runs come back as far as they went, and a Redo that isn't there ends none.
    (there, back) = if rng.below(3) == 0 { ("up", "down") } else { ("down", "up") }
    distance = 1 + rng.below(3)
    for _ in 0..distance { keyed.press_in(cell, there) }
    if keyed.is_disabled("Redo") { keyed.press("ctrl+shift+z") }
    for _ in 0..if rng.below(2) == 0 { distance } else { rng.below(distance) } { keyed.press(back) }
    if keyed.value(cell) != direct.value(cell) {
      direct.type(cell, keyed.texts(css("[aria-label='{cell}'] [value='{keyed.value(cell)}']"))[0])
    }

    for way in ["Undo", "Redo"] { expect keyed.is_enabled(way) == direct.is_enabled(way) }
    ending = [Ending.leave, :press, :undo, :undo, :cross, :other_tab][rng.below(6)]
    end_run(keyed, cell, ending)
    direct.press_in(cell, "tab")
    end_run(direct, cell, ending)
    expect read_work(keyed) == read_work(direct)
  }

  expect read_steps(keyed) == read_steps(direct)
}

// How far down the page is scrolled, once any scrolling has had time to end.
fn scrolled(tab: BrowserTab) -> F64 {
  wait(500ms)
  -tab.bounding_box(css("html")).y
}

test "arrowing past the answer, or to it, doesn't scroll to the ring" {
  tab = open_tab("/")
  tab.resize(800, 700)
  fill(tab, "Monday", "Ben 2nd, Gus 3rd, Ivy 4th, Start Pip")
  for _ in 0..4 { tab.press_in("Beats on Monday", "down") }
  expect tab.value("Beats on Monday") == "6" and tab.is_focused("Beats on Monday")
  expect scrolled(tab) == 0.0
  for _ in 0..2 { tab.press("up") }
  expect read_caption(tab) == "Monday is solved! It was rigged with 4 beats from Pip."
  expect scrolled(tab) == 0.0 and tab.count(css(".pointed_at")) == 1
}

test "arrowing past the week's last answer leaves Try a game picked" {
  tab = open_tab("/")
  solve_monday(tab)
  solve_tuesday(tab)
  tab.click("Wednesday")
  tab.click("Try a game")
  fill(tab, "Wednesday", "Ben 1st, Ivy 2nd, Fay 4th, Start Pip")
  for _ in 0..7 { tab.press_in("Beats on Wednesday", "down") }
  expect tab.value("Beats on Wednesday") == "9"
  expect tab.attribute("Try a game", "aria-pressed") == "true"
  tab.click(square("8 beats from Pip"))
  tab.click("Skip")
  expect read_caption(tab) == "That fits the table. Does it fit the gossip?"
  expect games_left(tab) == "50 games left"
}

// Opens Seniors week 7 with Friday's length blank, and all else right.
fn open_nearly_solved(width: Int, height: Int) -> BrowserTab {
  var rows = List<Text>()
  for i, day in set_puzzle(:seniors, 7).days {
    exits = day.answer.order.map(seat => "{seat}").join(",")
    beats: Text = if i == 4 { "null" } else { "{day.answer.beats}" }
    rows.push("\{\"exits\":[{exits}],\"start\":{day.answer.start},\"beats\":{beats}}")
  }

  tab = open_blank_tab()
  tab.resize(width, height)
  tab.store(:local, "tables", "\{\"seniors 7\":[{rows.join(",")}]}")
  tab.visit(seniors_7)
  tab
}

test "in any window, keys go through all of a cell's options and back, and leave no trace" {
  set_time_limit(5m)
  (width, height, cell) = each(
    (1280, 900, "Beats on Friday"),
    (1366, 650, "Beats on Friday"),
    (800, 700, "Beats on Friday"),
    (800, 700, "Beats to try"),
    (390, 844, "Beats to try"),
    (320, 1500, "Beats to try"),
  )
  tab = open_nearly_solved(width, height)
  for control in ["Try a game", "3rd count"] { tab.click(control) }
  tab.press_in(square("3 beats from Ada"), "down")
  scroll_to_foot(tab)
  tab.focus(cell)
  (scroll, place, screen) = (scrolled(tab), tab.bounding_box(cell), tab.screen())
  var times_solved = 0
  for key in ["down", "up"] {
    for _ in 0..10 {
      tab.press(key)
      expect scrolled(tab) == scroll and tab.bounding_box(cell) == place and tab.is_focused(cell)
      if tab.is_visible("Caught out!") and tab.count(css(".pointed_at")) == 1 { times_solved += 1 }
    }
  }

  expect times_solved == 2 and tab.screen() == screen
  expect tab.attribute(square("3 beats from Dot"), "tabindex") == "0"
}

test "keys that spoil a solved week and mend it leave their cell where it is" {
  set_time_limit(120s)
  (width, height, cell) = each((1280, 900, "Start on Friday"), (390, 844, "Start to try"))
  tab = open_nearly_solved(width, height)
  solve_by_hints(tab)
  expect tab.is_visible("Caught out!")
  tab.click("Skip")
  scroll_to_foot(tab)
  tab.focus(cell)
  place = tab.bounding_box(cell)
  for key in ["up", "down", "up"] {
    tab.press(key)
    wait(500ms)
    expect tab.is_visible("Caught out!") == (key == "down")
    expect (tab.bounding_box(cell).y - place.y).abs() < 1.0
  }
}

test "after keys in a cell, a pick with the pointer, or Act it out, still goes to the ring" {
  tab = open_tab("/")
  tab.resize(800, 700)
  fill(tab, "Monday", "Ben 2nd, Gus 3rd, Ivy 4th, Start Pip")
  tab.press_in("Beats on Monday", "down")
  if each(true, false) {
    tab.fire_event("Beats on Monday", "pointerdown")
    fill(tab, "Monday", "Beats 4")
  } else {
    tab.press("down")
    wait(1m)
    tab.fire_event("Act it out", "click")
  }

  expect scrolled(tab) > 0.0
  ring = tab.bounding_box(css(".ring"))
  expect ring.y >= 0.0 and ring.y + ring.height <= 700.0
}

test "after keys have solved a row without scrolling, a try still goes to the ring" {
  set_time_limit(120s)
  tab = open_tab("/")
  tab.resize(800, 700)
  fill(tab, "Monday", "Ben 2nd, Gus 3rd, Ivy 4th, Start Pip")
  for _ in 0..2 { tab.press_in("Beats on Monday", "down") }
  expect scrolled(tab) == 0.0 and tab.count(css(".day .right")) == 1
  expect tab.count(css(".pointed_at")) == 1
  wait(1m)
  tab.press_in(square("5 beats from Gus"), "t")
  expect scrolled(tab) > 0.0
  ring = tab.bounding_box(css(".ring"))
  expect ring.y >= 0.0 and ring.y + ring.height <= 700.0
}
