import test_tabs { BrowserTab, css, open_tab, role }
import ./playing { fill }
import ./rules/counting { Beats }
import ./rules/levels { Level, Week }
import ./rules/setter { set_puzzle }
import ./words/quotes { quote }

with test_tabs

fn enter_week(tab: BrowserTab, text: Str) {
  tab.type("Week", text)
  tab.press("enter")
}

fn is_refused(tab: BrowserTab) -> Bool { tab.texts(role(:alert)).has("Weeks go from 1 to 9999.") }

// The week that's shown, the address and the puzzle all have to be this one.
fn expect_open(tab: BrowserTab, level: Level, week: Week) {
  puzzle = set_puzzle(level, week)
  expect tab.value("Week") == "{week}"
  expect tab.address() == "/?level={level.name}&week={week}"
  expect tab.texts(css(".player .name")) == puzzle.ring.map(child => copy child.label)
  expect tab.texts(css(".scrap q"))
    == List.filled_by(puzzle.days[0].gossip.size, i => quote(puzzle, 0, i).text)
}

test "after a friend's link, typing my week's number takes me back to my work" {
  tab = open_tab("/?level=juniors&week=12")
  fill(tab, "Monday", "Beats 6")
  tab.visit("/?level=juniors&week=5000")
  expect open_tab("/").address() == "/?level=juniors&week=5000"
  enter_week(tab, "12")
  expect tab.address() == "/?level=juniors&week=12"
  expect tab.value("Beats on Monday") == "6"
  expect open_tab("/").address() == "/?level=juniors&week=12"
}

type Key = enter | tab | escape

type Move =
  | type_week(Week, Key)
  | type_negative(Week, Key)
  | next
  | previous
  | change_level(Level)
  | follow_link(Level, Week)
  | come_back
  | write(Beats)

test "any moves end at the week that they name, with its work as it was left" (moves: List<Move>) {
  set_time_limit(120s)
  tab = open_tab("/")
  var level = Level.infants, weeks = [1, 1, 1], work = Map<(Level, Int), Text>()
  for move in moves {
    saved = tab.stored(:local, "tables")
    match move {
      :type_week(week, key) => {
        tab.type("Week", "{week}")
        expect tab.address().ends_with("week={weeks[Int(level)]}")
        tab.press(key.name)
        if key != :escape { weeks[Int(level)] = week }
        expect not is_refused(tab)
      }
      :type_negative(week, key) => {
        tab.type("Week", "-{week}")
        tab.press(key.name)
        expect is_refused(tab) == (key != :escape)
      }
      :next => if weeks[Int(level)] < 9999 {
        tab.click("Next week")
        weeks[Int(level)] += 1
      }
      :previous => if weeks[Int(level)] > 1 {
        tab.click("Previous week")
        weeks[Int(level)] -= 1
      }
      :change_level(other) => {
        tab.click(other.label)
        level = other
      }
      :follow_link(other, week) => {
        tab.visit("/?level={other.name}&week={week}")
        level = other
        weeks[Int(level)] = week
      }
      :come_back => tab.visit("/")
      :write(beats) => {
        fill(tab, "Monday", "Beats {beats}")
        work[(level, weeks[Int(level)])] = "{beats}"
      }
    }

    expect_open(tab, level, weeks[Int(level)])
    expect tab.value("Beats on Monday") == (work.get((level, weeks[Int(level)])) else "")
    expect move is :write(_) or tab.stored(:local, "tables") == saved
  }
}
