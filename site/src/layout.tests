// What fits in each size of window, and that nothing moves from under the pointer.
import random
import test_tabs { BoundingBox, BrowserTab, css, open_blank_tab, open_tab, wait }
import ./playing {
  fill, games_left, read_advice, read_row, scroll_to_foot, seniors_7, solve_monday, solve_tuesday,
  solve_week, square, try_game,
}

with test_tabs

test "at 1280 by 800, the scraps, the grid, Hint and the ring are in sight together" {
  tab = open_tab(seniors_7)
  tab.resize(1280, 800)
  if each(false, true) { tab.click("Less gossip") }
  tab.click("Hint")
  if each(false, true) { try_game(tab, "8 beats from Joe") }
  wait(1s)
  for part in [".scraps", ".rough-book", ".hint button", ".playground"] {
    box = tab.bounding_box(css(part))
    expect box.y >= 0.0 and box.y + box.height <= 801.0
  }
}

test "the widest table fits a phone" {
  tab = open_tab("/?level=seniors&week=1")
  tab.resize(360, 740)
  expect not tab.overflows_horizontally(css("html"))
  expect not tab.overflows_horizontally(css(".exit-table"))
}

test "on a phone, the day's start and length can be changed beside the ring" {
  tab = open_tab("/")
  tab.resize(360, 740)
  tab.click("Tuesday")
  tab.type("Beats to try", "7")
  tab.type("Start to try", "Fay")
  expect read_row(tab, 2) == "2nd ? 1st Won ? Fay 7"
}

test "on a phone, the ring is scrolled into view for the show" {
  tab = open_tab("/")
  tab.resize(360, 740)
  solve_monday(tab)
  wait(1s)
  ring = tab.bounding_box(css(".ring"))
  expect ring.y >= 0.0 and ring.y + ring.height <= 740.0
}

test "on a phone, a week can be typed, and a refusal fits without moving anything" {
  tab = open_blank_tab()
  tab.add_touch_screen()
  tab.resize(360, 740)
  tab.visit("/")
  tab.tap("Week")
  tab.type("Week", "9999")
  tab.tap(css("h1"))
  expect tab.address() == "/?level=infants&week=9999" and not tab.overflows_horizontally("Week")
  before = tab.bounding_boxes(css("button"))
  tab.type("Week", "0")
  tab.tap(css("h1"))
  refusal = tab.bounding_box(css(".refusal"))
  expect refusal.x >= 0.0 and refusal.x + refusal.width <= 360.0
  expect tab.bounding_boxes(css("button")) == before
}

test "a solved week's stamp fits a phone, beside the longest heading" {
  tab = open_tab("/")
  tab.resize(each(320, 360), 740)
  solve_week(tab)
  wait(1s)
  (stamp, paper) = (tab.bounding_box(css(".stamp")), tab.bounding_box(css(".notebook")))
  expect stamp.x >= paper.x and stamp.x + stamp.width <= paper.x + paper.width
  expect not tab.overflows_horizontally(css("html"))
}

test "on a phone, Less gossip is beside the longest heading, and clear of the stamp" {
  tab = open_tab("/")
  tab.resize(390, 800)
  solve_week(tab)
  if each(false, true) { tab.click("Less gossip") }
  wait(1s)
  (heading, label) = (tab.bounding_box(css(".gossip h2")), tab.bounding_box(css(".less-gossip")))
  (stamp, paper) = (tab.bounding_box(css(".stamp")), tab.bounding_box(css(".notebook")))
  expect label.x >= heading.x + heading.width and label.x + label.width <= paper.x + paper.width
  expect label.y < heading.y + heading.height / 2.0 < label.y + label.height
  expect label.height >= 24.0 and stamp.y + stamp.height <= label.y
  expect not tab.overflows_horizontally(css("html"))
}

test "the rough book fits a phone, with squares big enough to tap" {
  tab = open_tab(seniors_7)
  tab.resize(each(360, 390), 800)
  expect not tab.overflows_horizontally(css("html"))
  expect not tab.overflows_horizontally(css(".rough-book"))
  expect tab.bounding_boxes(css(".square")).all(box => box.width >= 24.0 and box.height >= 24.0)
}

test "on a phone, each try brings the ring into view, and putting it away goes back to its square" {
  tab = open_tab(seniors_7)
  tab.resize(390, 800)
  for game in ["4 beats from Dot", "8 beats from Joe"] {
    try_game(tab, game)
    wait(500ms)
    for part in [".turns", ".ring", ".buttons"] {
      box = tab.bounding_box(css(part))
      expect box.y >= 0.0 and box.y + box.height <= 801.0
    }
  }

  tab.click("Put it away")
  wait(500ms)
  expect tab.bounding_box(square("8 beats from Joe")).y >= 0.0
}

fn press_twice_without_moving(tab: BrowserTab, target: Str, after_first: fn()) {
  tab.hover(target)
  tab.pointer_down()
  tab.pointer_up()
  wait(500ms)
  after_first()
  tab.pointer_down()
  tab.pointer_up()
}

test "pressing Hint twice at the foot of the page takes two hints" {
  set_time_limit(120s)
  tab = open_tab(seniors_7)
  (width, height) = each((1280, 800), (1366, 650))
  tab.resize(width, height)
  for _ in 0..5 { tab.click("Hint") }
  scroll_to_foot(tab)
  press_twice_without_moving(tab, css(".hint button svg"), () => {
    expect read_advice(tab) == ["Only one length is left: 6 beats."]
  })

  expect read_row(tab, 1).ends_with("Pip 6") and games_left(tab) == "8 games left"
  expect read_advice(tab) == ["To send Ivy out 1st, 6 beats have to start on Pip."]
}

test "pressing a square twice at the foot of the page takes its cross back" {
  set_time_limit(120s)
  tab = open_tab(seniors_7)
  tab.resize(1280, 800)
  for _ in 0..2 { tab.click("Hint") }
  scroll_to_foot(tab)
  expect games_left(tab) == "32 games left"
  press_twice_without_moving(tab, square("6 beats from Pip"), () => {
    expect games_left(tab) == "31 games left"
  })

  expect games_left(tab) == "32 games left"
}

// The narrow ones have the ring below Hint. In the tallest, the ring's side is the longer one.
const windows = [
  (1280, 800), (1366, 650), (900, 700), (1280, 880), (800, 1200), (390, 844), (320, 900),
  (310, 1000),
]

// Where all that can be pressed is. The ring's children and buttons come and go within their boxes.
fn places(tab: BrowserTab) -> List<BoundingBox> {
  tab.bounding_boxes(css(".notebook :is(button, input), select, .turn, .ring, .buttons"))
}

// A click would first scroll to its target, so this only fires the event.
fn expect_steady(tab: BrowserTab, pressed: Str) {
  before = places(tab)
  tab.fire_event(pressed, "click")
  wait(100ms)
  expect places(tab) == before
}

fn expect_words_in_the_clear(tab: BrowserTab) {
  paper = tab.bounding_box(css(".notebook"))
  (advice, caption) = (tab.bounding_box(css(".advice")), tab.bounding_box(css(".caption")))
  expect not places(tab).any(place => place.overlaps(advice) or place.overlaps(caption))
  expect advice.y + advice.height <= paper.y + paper.height
}

test "in any window and however it's scrolled, a hint's words move nothing that can be pressed" {
  set_time_limit(5m)
  seed = each(0..windows.size)
  var rng = random.new(seed)
  level = if windows[seed].1 == 880 { "infants" } else { "seniors" }
  tab = open_tab("/?level={level}&week={if seed % 2 == 0 { 7 } else { 1 + rng.below(9999) }}")
  tab.resize(windows[seed].0, windows[seed].1)

  // The last two hints are left, since the page may go to the ring for a show.
  while read_row(tab, 1).split(' ').list().count(cell => cell == "?") > 2 {
    scroll_to_foot(tab)
    if rng.below(3) == 0 { tab.scroll_by(css(".ring"), 0.0, -F64(rng.below(600))) }
    expect_steady(tab, "Hint")
    expect_words_in_the_clear(tab)
    if rng.below(2) == 0 {
      scroll_to_foot(tab)
      expect_steady(tab, [square("12 beats from Pip"), "Cross off Pip", "Undo"][rng.below(3)])
    }
  }
}

test "the words of the hint that solved the week move nothing as they go" {
  set_time_limit(120s)
  tab = open_tab("/")
  (width, height) = each((1280, 600), (320, 900))
  tab.resize(width, height)
  solve_monday(tab)
  solve_tuesday(tab)
  fill(tab, "Wednesday", "Ben 1st, Ivy 2nd, Start Pip, Beats 8")
  tab.click("Hint")
  tab.click("4th count")
  scroll_to_foot(tab)
  expect tab.is_visible("Caught out!") and read_advice(tab).size == 1
  expect_words_in_the_clear(tab)
  before = tab.bounding_boxes(css(".scrap, .report, .ring"))
  expect_steady(tab, "Count out Fay")
  expect read_advice(tab) == [] and tab.bounding_boxes(css(".scrap, .report, .ring")) == before
}

test "the buttons under the ring move nothing as they go with a hint or a cross" {
  set_time_limit(120s)
  tab = open_tab("/")
  tab.resize(each(320, 360, 390, 430), 1200)
  solve_monday(tab)
  solve_tuesday(tab)
  tab.click("Skip")
  scroll_to_foot(tab)
  expect tab.is_visible("On to Wednesday")
  tab.press_in(square("4 beats from Ben"), "t")
  scroll_to_foot(tab)
  expect tab.count(css(".buttons button")) == 4
  expect_steady(tab, square("3 beats from Ben"))
  tab.press_in(square("3 beats from Ben"), "x")
  tab.press("t")
  tab.click("Skip")
  scroll_to_foot(tab)
  expect tab.is_visible("Write it in")
  expect_steady(tab, "Hint")
}
