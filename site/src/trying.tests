// Trying a game: where it stops, what ends it, and writing it in.
import test_tabs { css, open_tab, role, wait }
import ./playing {
  cross_off, fill, games_left, is_trying, read_boxes, read_caption, read_pointed_at, read_row,
  seniors_7, solve_monday, square, try_game, watch_hand,
}
import ./words/reader { chant }

with test_tabs

const fits = "That fits the table. Does it fit the gossip?"

test "a try stops at the first exit that can't agree with the table, and is crossed off" {
  set_time_limit(120s)
  tab = open_tab(seniors_7)
  fill(tab, "Monday", "Ada 2nd")
  try_game(tab, "8 beats from Joe")
  wait(1m)
  expect read_boxes(tab) == "Ivy Joe Pip ? ? ? ?"
  expect tab.texts(css(".player.out text")) == ["Ivy", "1st", "Joe", "2nd", "Pip", "3rd"]
  expect tab.texts(role(:status)).has("Beat 8 lands on Pip, who wasn’t out 3rd.")
  expect games_left(tab) == "79 games left" and read_row(tab, 1) == "2nd ? ? ? 1st ? ? Won ? ?"

  try_game(tab, "4 beats from Ada")
  wait(1m)
  expect read_caption(tab) == "Beat 4 lands on Gus, who wasn’t out 1st."
  expect games_left(tab) == "78 games left" and read_boxes(tab) == "Gus ? ? ? ? ? ?"

  tab.click("Tuesday")
  try_game(tab, "5 beats from Ada")
  wait(1m)
  expect read_caption(tab) == "Beat 5 lands on Ivy, who wasn’t out 1st."
  tab.reload()
  expect games_left(tab) == "78 games left" and not is_trying(tab)
}

test "a try that's left crosses off nothing, and one that's skipped can be undone" {
  set_time_limit(120s)
  tab = open_tab(seniors_7)
  try_game(tab, "4 beats from Dot")
  wait(2200ms)
  expect read_boxes(tab) == "Ivy ? ? ? ? ? ?"
  tab.click("Tuesday")
  wait(1m)
  expect games_left(tab) == "80 games left"
  tab.click("Monday")
  expect games_left(tab) == "80 games left" and not is_trying(tab)

  try_game(tab, "4 beats from Dot")
  tab.click("Skip")
  expect read_caption(tab) == "Beat 4 lands on Pip, who wasn’t out 7th."
  expect games_left(tab) == "79 games left" and tab.count(css(".winner")) == 0
  expect not tab.is_visible("Write it in")
  tab.click("Undo")
  expect games_left(tab) == "80 games left" and not is_trying(tab)
  expect read_boxes(tab) == "Ivy ? ? ? ? ? ?" and tab.texts(css(".player.out .name")) == ["Ivy"]
}

test "the hand counts a try from a full ring, whatever is written, and writes nothing" {
  set_time_limit(120s)
  tab = open_tab("/")
  fill(tab, "Monday", each("Ben 2nd", "Ivy 2nd, Ben 3rd, Gus 4th, Start Ben, Beats 9"))
  saved = tab.stored(:local, "tables")
  try_game(tab, "5 beats from Gus")
  expect tab.count(css(".player.out")) == 0 and read_boxes(tab) == "? ? ? ?"
  expect read_caption(tab) == "Trying 5 beats from Gus."
  named = watch_hand(tab, () => read_pointed_at(tab))
  expect named == chant(["Ben", "Fay", "Gus", "Pip", "Ivy"], "Gus", 5)
  expect read_caption(tab) == fits and read_boxes(tab) == "Fay Gus Ivy Ben"
  expect tab.texts(css(".winner .name")) == ["Pip"] and tab.stored(:local, "tables") == saved
}

test "the square is crossed off just as the hand gets there, and blanks a row that names it" {
  tab = open_tab("/")
  fill(tab, "Monday", "Ivy 2nd, Start Ben, Beats 3")
  try_game(tab, "3 beats from Ben")
  wait(700ms)
  expect games_left(tab) == "50 games left"
  wait(200ms)
  expect games_left(tab) == "49 games left" and tab.texts(css(".pointed_at .name")) == ["Gus"]
  expect read_row(tab, 1) == "? 1st ? Won 2nd ? ?"
  wait(1m)
  expect read_caption(tab) == "Beat 3 lands on Gus, who wasn’t out 1st."
  tab.click("Undo")
  expect games_left(tab) == "50 games left" and read_row(tab, 1) == "? 1st ? Won 2nd Ben 3"
}

type Ending = put_away | pick | cross | hint | rub_out | undo | other_tab | other_day | other_week

test "whatever ends a try takes it from the ring, and one that's cut short crosses off nothing" {
  set_time_limit(120s)
  tab = open_tab("/")
  fill(tab, "Monday", "Ben 2nd")
  try_game(tab, "3 beats from Ben")
  is_cut_short = each(true, false)
  wait(if is_cut_short { 700ms } else { 1m })
  expect is_trying(tab)
  ending = Ending.all[each(0..Ending.all.size)]
  match ending {
    :put_away => tab.click("Put it away")
    :pick => fill(tab, "Monday", "Gus 3rd")
    :cross => cross_off(tab, "12")
    :hint => tab.click("Hint")
    :rub_out => tab.click("Rub out this row")
    :undo => tab.click("Undo")
    :other_tab => fill(open_tab("/"), "Wednesday", "Beats 5")
    :other_day => for day in ["Tuesday", "Monday"] { tab.click(day) }
    :other_week => for way in ["Next week", "Previous week"] { tab.click(way) }
  }

  expect not is_trying(tab) and tab.count(css(".pointed_at")) == 0
  wait(1m)
  expect read_boxes(tab).starts_with("Fay")
  expect tab.count(css(".square.crossed"))
    == if is_cut_short or ending is :rub_out | :undo { 0 } else { 1 }
}

test "another try cuts the first short, but a game that's out can't be tried" {
  tab = open_tab("/")
  cross_off(tab, "Ivy 12")
  try_game(tab, "3 beats from Ben")
  wait(700ms)
  try_game(tab, "3 beats from Fay")
  for game in ["3 beats from Ivy", "12 beats from Ben"] {
    expect tab.attribute(square(game), "aria-disabled") == "true"
    tab.press_in(square(game), each("enter", "t"))
  }

  wait(1m)
  expect read_caption(tab) == "Beat 3 lands on Pip, who wasn’t out 1st."
  expect tab.name_of(css(".square.crossed")) == "3 beats from Fay, crossed off"
  tab.press_in(square("3 beats from Fay"), "t")
  expect not tab.is_visible("Skip")
}

test "nothing in the ring can be pressed during a try, even where a tap would choose the start" {
  tab = open_tab("/")
  tab.click("Wednesday")
  try_game(tab, "3 beats from Ben")
  if each(true, false) { wait(1m) }
  before = tab.screen()
  for name in tab.texts(css(".player .name")) {
    expect tab.attribute("Count out {name}", "aria-disabled") == "true"
    tab.press_in("Count out {name}", "enter")
  }

  expect tab.screen() == before and tab.count(css(".turn:disabled")) == 4
}

test "a try takes over from a solved row's show, and leaves the row solved" {
  tab = open_tab("/")
  solve_monday(tab)
  try_game(tab, "3 beats from Ben")
  wait(1m)
  expect read_boxes(tab) == "Gus ? ? ?" and games_left(tab) == "49 games left"
  tab.click("Put it away")
  expect read_caption(tab) == "Monday is solved! It was rigged with 4 beats from Pip."
}

test "a game that fits the table is written in as one step, and marked without a second show" {
  set_time_limit(120s)
  tab = open_tab("/?level=seniors&week=1")
  try_game(tab, "7 beats from Joe")
  expect not tab.is_visible("Write it in")
  wait(1m)
  expect read_boxes(tab) == "Fay Eli Ivy Mei Cal Joe Ada"
  expect read_caption(tab) == fits and games_left(tab) == "80 games left"
  tab.click("Write it in")
  expect read_caption(tab)
    == "That counts out properly, but Cal says, “It started on someone right next to me.”"
  joes_game = "7th Won 5th 2nd 1st 3rd 6th 4th Joe 7"
  expect read_row(tab, 1) == joes_game

  try_game(tab, "10 beats from Eli")
  tab.click("Skip")
  tab.click("Write it in")
  expect read_caption(tab) == "Monday is solved! It was rigged with 10 beats from Eli."
  expect read_boxes(tab) == "Fay Mei Eli Cal Joe Ada Ivy"
  expect not tab.is_visible("Skip") and not is_trying(tab) and tab.count(css(".hand")) == 0
  tab.click("Undo")
  expect read_row(tab, 1) == joes_game
}

test "a solved row isn't offered a game to write in" {
  tab = open_tab("/")
  solve_monday(tab)
  try_game(tab, each("4 beats from Pip", "5 beats from Gus"))
  wait(1m)
  expect read_caption(tab) == fits and not tab.is_visible("Write it in")
}
