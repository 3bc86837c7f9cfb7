// What's kept after a reload and shared between tabs, and saves that are old or damaged.
import json
import test_tabs { BrowserTab, css, open_blank_tab, open_tab, role }
import ./playing { cross_off, fill, games_left, read_row, seniors_7, solve_monday, square }

with test_tabs

test "after a reload, the work is still there and the first unsolved day is open" {
  tab = open_tab("/")
  solve_monday(tab)
  fill(tab, "Tuesday", "Ivy 3rd")
  tab.click("Cross off 7")
  tab.reload()
  expect read_row(tab, 1) == "2nd 1st 3rd Won 4th Pip 4"
  expect read_row(tab, 2) == "2nd ? 1st Won 3rd ? ?"
  expect tab.texts(css(".length[aria-pressed=true]")) == ["7"]
}

test "each puzzle keeps its own work, and each level its own week" {
  tab = open_tab("/")
  fill(tab, "Monday", "Beats 6")
  tab.click("Juniors")
  expect tab.value("Beats on Monday") == ""
  fill(tab, "Monday", "Beats 7")
  tab.click("Next week")
  expect tab.value("Beats on Monday") == ""
  tab.click("Infants")
  expect tab.value("Beats on Monday") == "6"
  tab.click("Juniors")
  expect open_tab("/").address() == "/?level=juniors&week=2"
}

test "two tabs share one table" {
  (one, other) = (open_tab("/"), open_tab("/"))
  fill(one, "Monday", "Beats 6")
  fill(other, "Monday", "Start Gus")
  expect read_row(one, 1) == "? 1st ? Won ? Gus 6"
  expect read_row(other, 1) == read_row(one, 1)
}

test "two tabs share one rough book" {
  (one, other) = (open_tab("/"), open_tab("/"))
  cross_off(one, "Gus")
  other.click(square("5 beats from Ben"))
  cross_off(one, "12")
  expect games_left(one) == "35 games left" and games_left(other) == "35 games left"
}

test "the puzzle can be played when storage is damaged or full" {
  tab = open_tab("/")
  tab.store(:local, "tables", "[oops")
  tab.set_storage_full(true)
  tab.reload()
  solve_monday(tab)
  expect read_row(tab, 1) == "2nd 1st 3rd Won 4th Pip 4"
}

test "a save that can't be read is set aside, and not written over" {
  tab = open_tab("/")
  damaged = `{"infants 1":[{"beats":4}],"infants 2":[{"beats":13}]}`
  tab.store(:local, "tables", damaged)
  tab.reload()
  fill(tab, "Monday", "Beats 6")
  expect tab.stored(:local, "tables.unread") == damaged
}

const loss_notice =
  "Your saved work couldn’t be read, so the tables are blank. The old copy has been kept."

fn open_on(tables: Str) -> BrowserTab {
  tab = open_blank_tab()
  tab.store(:local, "tables", tables)
  tab.visit("/")
  tab
}

fn tells_of_loss(tab: BrowserTab) -> Bool { tab.texts(role(:alert)).has(loss_notice) }

test "the page says that a save couldn't be read, and can be played meanwhile" {
  damaged = `{"infants 1":[{"beats":4}],"infants 2":[{"beats":13}]}`
  tab = open_on(damaged)
  expect tells_of_loss(tab)
  expect read_row(tab, 1) == "? 1st ? Won ? ? ?"
  fill(tab, "Monday", "Beats 6")
  expect tells_of_loss(tab)
  tab.reload()
  expect tab.value("Beats on Monday") == "6" and not tells_of_loss(tab)
  expect tab.stored(:local, "tables.unread") == damaged
}

test "the notice can be dismissed, which leaves the save alone and the keyboard in its place" {
  tab = open_on("[oops")
  tab.press_in("Dismiss", "enter")
  tab.press("tab")
  expect tab.is_focused(css(".exit-table"))
  tab.click("Next week")
  expect not tells_of_loss(tab) and tab.stored(:local, "tables") == "[oops"
}

test "a first visit gets no notice, and nor does readable work with damaged bookmarks" {
  tab = open_tab("/")
  expect not tells_of_loss(tab)
  fill(tab, "Monday", "Beats 6")
  tab.store(:local, "bookmarks", "[oops")
  tab.reload()
  expect tab.value("Beats on Monday") == "6" and not tells_of_loss(tab)
}

test "an unreadable save stays where it is if there's no room to set it aside" {
  tab = open_on("[oops")
  tab.set_storage_full(true)
  fill(tab, "Monday", "Beats 6")
  expect tells_of_loss(tab) and tab.stored(:local, "tables") == "[oops"
}

test "wherever a save is damaged, either the work shows or the page says why not, and keeps it" {
  set_time_limit(120s)
  (before, rest) = (`{"infants 1":[{"beats":4}]`, `,"x":[{"exits":[1],"beats":12}]}`)
  at = each(0..rest.size)
  damaged = concat([before, rest.bytes[..at], "3", rest.bytes[at + 1..]]).utf8_lossy()
  already_open = open_on(before + rest)
  already_open.store(:local, "tables", damaged)
  fresh = open_tab("/")
  is_blank = fresh.value("Beats on Monday") != "4"
  expect tells_of_loss(fresh) == is_blank
  expect already_open.value("Beats on Monday") == "4" and not tells_of_loss(already_open)

  expect fresh.stored(:local, "tables") == damaged
  fill(fresh, "Monday", "Beats 6")
  expect (fresh.stored(:local, "tables.unread") == damaged) == is_blank
}

// The first release saved this text, and players' browsers may still hold it.
test "work that an earlier version saved opens in the same puzzle" {
  tab = open_tab("/")
  monday = `{"exits":[4,2,1,3,6,5,0,7],"start":7,"beats":6,"crossed_off":[]}`
  tuesday = `{"exits":[1,null,4,null,null,null,null,7],"crossed_off":[8,12]}`
  tab.store(:local, "tables", `{"seniors 7":[` + "{monday},{tuesday}" + `]}`)
  tab.store(:local, "bookmarks", `[{"level":"seniors","week":7}]`)
  later = open_tab("/")
  expect later.address() == seniors_7
  expect read_row(later, 1) == "7th 3rd 2nd 4th 1st 6th 5th Won Pip 6"
  expect read_row(later, 2) == "? 1st ? ? 3rd ? ? Won ? ?"
  expect later.count(css(".day .right")) == 1
  expect later.texts(css(".length[aria-pressed=true]")) == ["8", "12"]
}

test "crosses that were saved before there was a rough book open in it" {
  tab = open_blank_tab()
  tab.store(:local, "tables", `{"seniors 7":[{"beats":6,"crossed_off":[8,12]}]}`)
  tab.visit(seniors_7)
  expect tab.count(css(".loss")) == 0 and tab.value("Beats on Monday") == "6"
  expect tab.texts(css(".length[aria-pressed=true]")) == ["8", "12"]
  expect games_left(tab) == "64 games left"
}

test "a week with every cross that it can have opens, and is saved as it was" {
  starts = List.filled_by(8, seat => seat)
  lengths = List.filled_by(10, i => i + 3)
  crosses = [
    `"crossed_off":` + json.encode(lengths),
    `"crossed_starts":` + json.encode(starts),
    `"crossed_squares":`
      + json.encode(starts.flat_map(seat => lengths.map(beats => (seat, beats)))),
  ].join(",")
  tab = open_on(`{"seniors 7":[` + List.filled(5, "\{{crosses}}").join(",") + "]}")
  tab.visit(seniors_7)
  tab.click("Friday")
  for _ in 0..2 { tab.click("Cross off Pip") }
  expect tab.count(css(".square.crossed")) == 80 and tab.is_visible("No games left")
  expect (tab.stored(:local, "tables") else "").split_text(crosses).list().size == 6
}
