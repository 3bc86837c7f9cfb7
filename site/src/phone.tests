import test_tabs { css, open_blank_tab, open_tab, wait }
import ./playing { read_row, seniors_7, solve_monday, solve_week, square, try_game }

with test_tabs

test "the widest table fits a phone" {
  tab = open_tab("/?level=seniors&week=1")
  tab.resize(360, 740)
  expect not tab.overflows_horizontally(css("html"))
  expect not tab.overflows_horizontally(css(".exit-table"))
}

test "on a phone, the day's start and length can be changed beside the ring" {
  tab = open_tab("/")
  tab.resize(360, 740)
  tab.click("Tuesday")
  tab.type("Beats to try", "7")
  tab.type("Start to try", "Fay")
  expect read_row(tab, 2) == "2nd ? 1st Won ? Fay 7"
}

test "on a phone, the ring is scrolled into view for the show" {
  tab = open_tab("/")
  tab.resize(360, 740)
  solve_monday(tab)
  wait(1s)
  ring = tab.bounding_box(css(".ring"))
  expect ring.y >= 0.0 and ring.y + ring.height <= 740.0
}

test "on a phone, a week can be typed, and a refusal fits without moving anything" {
  tab = open_blank_tab()
  tab.add_touch_screen()
  tab.resize(360, 740)
  tab.visit("/")
  tab.tap("Week")
  tab.type("Week", "9999")
  tab.tap(css("h1"))
  expect tab.address() == "/?level=infants&week=9999" and not tab.overflows_horizontally("Week")
  before = tab.bounding_boxes(css("button"))
  tab.type("Week", "0")
  tab.tap(css("h1"))
  refusal = tab.bounding_box(css(".refusal"))
  expect refusal.x >= 0.0 and refusal.x + refusal.width <= 360.0
  expect tab.bounding_boxes(css("button")) == before
}

test "a solved week's stamp fits a phone, beside the longest heading" {
  tab = open_tab("/")
  tab.resize(each(320, 360), 740)
  solve_week(tab)
  wait(1s)
  (stamp, paper) = (tab.bounding_box(css(".stamp")), tab.bounding_box(css(".notebook")))
  expect stamp.x >= paper.x and stamp.x + stamp.width <= paper.x + paper.width
  expect not tab.overflows_horizontally(css("html"))
}

test "on a phone, Less gossip is beside the longest heading, and clear of the stamp" {
  tab = open_tab("/")
  tab.resize(390, 800)
  solve_week(tab)
  if each(false, true) { tab.click("Less gossip") }
  wait(1s)
  (heading, label) = (tab.bounding_box(css(".gossip h2")), tab.bounding_box(css(".less-gossip")))
  (stamp, paper) = (tab.bounding_box(css(".stamp")), tab.bounding_box(css(".notebook")))
  expect label.x >= heading.x + heading.width and label.x + label.width <= paper.x + paper.width
  expect label.y < heading.y + heading.height / 2.0 < label.y + label.height
  expect label.height >= 24.0 and stamp.y + stamp.height <= label.y
  expect not tab.overflows_horizontally(css("html"))
}

test "the rough book fits a phone, with squares big enough to tap" {
  tab = open_tab(seniors_7)
  tab.resize(each(360, 390), 800)
  expect not tab.overflows_horizontally(css("html"))
  expect not tab.overflows_horizontally(css(".rough-book"))
  expect tab.bounding_boxes(css(".square")).all(box => box.width >= 24.0 and box.height >= 24.0)
}

test "on a phone, each try brings the ring into view, and putting it away goes back to its square" {
  tab = open_tab(seniors_7)
  tab.resize(390, 800)
  for game in ["4 beats from Dot", "8 beats from Joe"] {
    try_game(tab, game)
    wait(500ms)
    for part in [".turns", ".ring", ".buttons"] {
      box = tab.bounding_box(css(part))
      expect box.y >= 0.0 and box.y + box.height <= 801.0
    }
  }

  tab.click("Put it away")
  wait(500ms)
  expect tab.bounding_box(square("8 beats from Joe")).y >= 0.0
}
