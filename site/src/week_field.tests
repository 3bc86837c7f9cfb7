// Typing a week's number, alone and among the other ways to open a week.
import random
import test_tabs { BrowserTab, css, open_tab, role }
import ./playing { fill, read_row, solve_monday }
import ./rules/counting { Beats }
import ./rules/levels { Level, Week }
import ./rules/setter { set_puzzle }
import ./words/quotes { quote }

with test_tabs

fn enter_week(tab: BrowserTab, text: Str) {
  tab.type("Week", text)
  tab.press("enter")
}

fn is_refused(tab: BrowserTab) -> Bool { tab.texts(role(:alert)).has("Weeks go from 1 to 9999.") }

// The week that's shown, the address and the puzzle all have to be this one.
fn expect_open(tab: BrowserTab, level: Level, week: Week) {
  puzzle = set_puzzle(level, week)
  expect tab.value("Week") == "{week}"
  expect tab.address() == "/?level={level.name}&week={week}"
  expect tab.texts(css(".player .name")) == puzzle.ring.map(child => copy child.label)
  expect tab.texts(css(".scrap q"))
    == List.filled_by(puzzle.days[0].gossip.size, i => quote(puzzle, 0, i).text)
}

test "after a friend's link, typing my week's number takes me back to my work" {
  tab = open_tab("/?level=juniors&week=12")
  fill(tab, "Monday", "Beats 6")
  tab.visit("/?level=juniors&week=5000")
  expect open_tab("/").address() == "/?level=juniors&week=5000"
  enter_week(tab, "12")
  expect tab.address() == "/?level=juniors&week=12"
  expect tab.value("Beats on Monday") == "6"
  expect open_tab("/").address() == "/?level=juniors&week=12"
}

test "a number opens nothing until it's finished, and Escape takes it back" {
  tab = open_tab("/?level=seniors&week=1")
  tab.type("Week", "7")
  expect tab.value("Week") == "7" and tab.address() == "/?level=seniors&week=1"
  tab.press("escape")
  expect_open(tab, :seniors, 1)
  tab.type("Week", " 007 ")
  tab.press("tab")
  expect_open(tab, :seniors, 7)
  expect tab.texts(css(".player .name")).join(" ") == "Ada Dot Eli Gus Ivy Joe Mei Pip"
  enter_week(tab, "9999")
  expect_open(tab, :seniors, 9999)
  expect tab.is_disabled("Next week") and tab.is_focused("Week")
}

test "what isn't a week opens nothing, and the page says what is" {
  tab = open_tab("/")
  for text in ["0", "10000", "-3", "2.5", "1e2", "two", "9".repeat(30), ""] {
    enter_week(tab, text)
    expect_open(tab, :infants, 1)
    expect is_refused(tab)
  }

  enter_week(tab, "2")
  expect_open(tab, :infants, 2)
  expect not is_refused(tab)
}

test "a refusal outlasts leaving the field, but not more typing, Escape or another week" {
  tab = open_tab("/")
  enter_week(tab, "0")
  tab.press("tab")
  expect is_refused(tab)
  match each(0..4) {
    0 => tab.type("Week", "0")
    1 => tab.press_in("Week", "escape")
    2 => tab.click("Next week")
    else => tab.click("Juniors")
  }

  expect not is_refused(tab)
}

test "keys in the field, and the open week's number, leave the row and its history alone" {
  tab = open_tab("/")
  fill(tab, "Monday", "Beats 6, Start Gus")
  tab.click("Undo")
  tab.press_in("Week", each("ctrl+z", "ctrl+shift+z", "meta+z", "ctrl+y"))
  enter_week(tab, each("1", "01"))
  expect_open(tab, :infants, 1)
  expect read_row(tab, 1) == "? 1st ? Won ? ? 6"
  tab.click("Undo")
  expect read_row(tab, 1) == "? 1st ? Won ? ? ?"
}

test "the open week's number doesn't stop the show" {
  tab = open_tab("/")
  solve_monday(tab)
  enter_week(tab, "1")
  expect tab.is_visible("Skip") and tab.is_visible("Monday’s gossip")
}

// Some browsers leave the focus in the field when a button is tapped.
test "a half-typed number gives way to a week that's opened meanwhile" {
  tab = open_tab("/")
  tab.type("Week", "7")
  tab.fire_event("Next week", "click")
  tab.press("tab")
  expect_open(tab, :infants, 2)
}

test "leaving the field by a click on the old week's puzzle writes in neither week" {
  tab = open_tab("/")
  tab.type("Week", "2")
  target = each("Hint", "Cross off 4", "Count out Ben")
  if each(true, false) { tab.click(target) } else { tab.tap(target) }
  expect_open(tab, :infants, 2)
  expect tab.stored(:local, "tables") is none
}

type Key = enter | tab | escape

type Move =
  | type_week(Week, Key)
  | type_negative(Week, Key)
  | next
  | previous
  | change_level(Level)
  | follow_link(Level, Week)
  | come_back
  | write(Beats)

// There are few weeks to draw from, so that the moves often come back to one that has work in it.
fn draw_moves(seed: Int) -> List<Move> {
  var rng = random.new(seed), moves = List<Move>()
  for _ in 0..6 {
    week: Week = [1, 2, 5000, 9999][rng.below(4)]
    (level, key) = (Level.all[rng.below(3)], Key.all[rng.below(3)])
    moves += [:type_week(week, key), :type_negative(week, key), :next, :previous]
    moves += [
      :change_level(level),
      :follow_link(level, week),
      :come_back,
      :write(3 + rng.below(10)),
    ]
  }

  rng.shuffle(edit moves)
  moves
}

test "any moves end at the week that they name, with its work as it was left" {
  set_time_limit(120s)
  tab = open_tab("/")
  var level = Level.infants, weeks = [1, 1, 1], work = Map<(Level, Int), Text>()
  for move in draw_moves(each(0..6)) {
    saved = tab.stored(:local, "tables")
    match move {
      :type_week(week, key) => {
        tab.type("Week", "{week}")
        expect tab.address().ends_with("week={weeks[Int(level)]}")
        tab.press(key.name)
        if key != :escape { weeks[Int(level)] = week }
        expect not is_refused(tab)
      }
      :type_negative(week, key) => {
        tab.type("Week", "-{week}")
        tab.press(key.name)
        expect is_refused(tab) == (key != :escape)
      }
      :next => if weeks[Int(level)] < 9999 {
        tab.click("Next week")
        weeks[Int(level)] += 1
      }
      :previous => if weeks[Int(level)] > 1 {
        tab.click("Previous week")
        weeks[Int(level)] -= 1
      }
      :change_level(other) => {
        tab.click(other.label)
        level = other
      }
      :follow_link(other, week) => {
        tab.visit("/?level={other.name}&week={week}")
        level = other
        weeks[Int(level)] = week
      }
      :come_back => tab.visit("/")
      :write(beats) => {
        fill(tab, "Monday", "Beats {beats}")
        work[(level, weeks[Int(level)])] = "{beats}"
      }
    }

    expect_open(tab, level, weeks[Int(level)])
    expect tab.value("Beats on Monday") == (work.get((level, weeks[Int(level)])) else "")
    expect move is :write(_) or tab.stored(:local, "tables") == saved
  }
}

test "however the history was made, Back and Forward open the week that was left there" {
  tab = open_tab("/")
  for week in [2, 3] {
    tab.visit(each("{tab.address()}#here", "/?level=infants&week=5000", "/"))
    enter_week(tab, "{week}")
  }

  for i, week in [2, 1, 2, 3] {
    if i < 2 { tab.back() } else { tab.forward() }
    expect_open(tab, :infants, week)
  }
}
