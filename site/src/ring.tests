// The children, the chalk and the caption, and what a tap does.
import test_tabs { BrowserTab, css, open_tab, role }
import ./playing { fill, read_caption, read_row, seniors_7, solve_by_hints, solve_monday, tap }
import ./rules/setter { set_puzzle }
import ./words/names { weekday }
import ./words/reader

with test_tabs

fn read_chalk(tab: BrowserTab) -> Text {
  List
    .filled_by(
      tab.count(css(".player")),
      seat => tab.texts(css(".beats[data-seat='{seat}'] text")).join(" "),
    )
    .join(" | ")
}

test "the ring opens at the count after the printed exit" {
  tab = open_tab("/")
  expect tab.texts(css(".player .name")) == ["Ben", "Fay", "Gus", "Pip", "Ivy"]
  expect tab.texts(css(".player.out text")) == ["Fay", "1st"]
  expect read_chalk(tab) == "4 8 12 |  | 1 5 9 | 2 6 10 | 3 7 11"
  expect read_caption(tab)
    == "Beat 1 falls on Gus. The chalk shows where the rest fall. Tap whoever was out 2nd."
}

test "a screen reader is told whose chalk is whose" {
  tab = open_tab("/")
  expect tab.count(role(:img, "Beats on Ben: 4, 8, 12")) == 1
}

test "at every count, all the chalk that's drawn is read out with its child's name" {
  set_time_limit(120s)
  tab = open_tab("/?level={each("infants", "juniors", "seniors")}&week=7")
  solve_by_hints(tab)
  names = tab.texts(css(".player .name"))
  for gone, place in reader.places[..names.size - 1] {
    tab.click("{place} count")
    expect tab.count(css(".ring [role=img]")) == names.size - gone
    for seat, name in names {
      drawn = tab.texts(css(".beats[data-seat='{seat}'] text"))
      if drawn.is_empty() { continue }
      expect tab.count(role(:img, "Beats on {name}: {drawn.join(", ")}")) == 1
    }
  }
}

test "the chalk goes all the way round a ring of eight" {
  tab = open_tab(seniors_7)
  expect read_chalk(tab) == "4 11 | 5 12 | 6 | 7 |  | 1 8 | 2 9 | 3 10"
}

test "choosing a start chalks the first count, with the chosen length marked" {
  tab = open_tab("/")
  tab.click("Cross off 9")
  fill(tab, "Monday", "Start Ivy, Beats 4")
  expect read_chalk(tab) == "2 7 12 | 3 8 | 4 9 | 5 10 | 1 6 11"
  expect tab.texts(css(".beats .chosen text")) == ["4"]
  expect tab.texts(css(".beats .ruled_out text")) == ["2", "9", "1"]
  expect read_caption(tab)
    == "Beat 4 lands on Gus, who wasn’t out 1st. Try another start or length."
  fill(tab, "Monday", "Start Pip")
  expect read_caption(tab)
    == "Beat 1 falls on Pip. The table says Fay was out 1st, so tap Fay to go on."
}

test "where there's no count to show, the first tap chooses the start" {
  tab = open_tab("/")
  tab.click("Wednesday")
  expect read_caption(tab) == "Tap a child to try starting the rhyme on them."
  tab.click("Start on Ivy")
  tap(tab, "Ben")
  expect read_row(tab, 3) == "1st ? 3rd Won ? Ivy ?"
}

test "tapping the children in order fills in the row" {
  tab = open_tab("/")
  tap(tab, "Ben Gus")
  tab.press_in("Count out Ivy", "enter")
  expect read_row(tab, 1) == "2nd 1st 3rd Won 4th ? ?"
  expect tab.texts(css(".turn b")) == ["Fay", "Ben", "Gus", "Ivy"]
  expect tab.texts(css(".winner .name")) == ["Pip"]
  expect read_caption(tab).contains("who did it start on?")
}

test "a whole week of the hardest level can be played on the ring" {
  set_time_limit(120s)
  puzzle = set_puzzle(:seniors, 3)
  tab = open_tab("/?level=seniors&week=3")
  for i, day in puzzle.days {
    fill(tab, weekday(i), "Start {puzzle.name(day.answer.start)}, Beats {day.answer.beats}")
    for seat in day.answer.order[..7] { tap(tab, puzzle.name(seat)) }
  }

  expect tab.is_visible("Caught out!")
}

test "a second tap, or a tap against a printed exit, writes nothing" {
  tab = open_tab("/")
  tap(tab, "Pip Fay Ben Ben")
  fill(tab, "Monday", "Start Pip")
  tap(tab, "Gus")
  expect read_row(tab, 1) == "2nd 1st ? Won ? Pip ?"
}

fn is_announced_disabled(tab: BrowserTab, target: Str) -> Bool {
  tab.attribute(target, "aria-disabled") == "true"
}

test "a child who can't be tapped is announced as disabled, and keeps the focus" {
  tab = open_tab("/")
  names = tab.texts(css(".player .name"))
  expect names.filter(name => is_announced_disabled(tab, "Count out {name}")) == ["Fay", "Pip"]
  tab.press_in("Count out Ben", "enter")
  expect read_row(tab, 1) == "2nd 1st ? Won ? ? ?"
  expect is_announced_disabled(tab, "Count out Ben") and tab.is_focused("Count out Ben")
}

type Stage = blank | no_start | started | miscounted | acting | solved

test "at any stage of a row, a child is announced as disabled just when a press does nothing" {
  set_time_limit(120s)
  tab = open_tab("/")
  stage = Stage.all[each(0..Stage.all.size)]
  match stage {
    :blank => {}
    :no_start => tab.click("Wednesday")
    :started => fill(tab, "Tuesday", "Start Ivy")
    :miscounted => fill(tab, "Monday", "Gus 2nd, Ben 3rd, Ivy 4th, Start Pip, Beats 4")
    :acting | :solved => solve_monday(tab)
  }

  if stage == :solved { tab.click("1st count") }

  // Five times round is enough to count everyone out, and then try them all once more.
  names = tab.texts(css(".player .name"))
  for key in ["enter", "space", "enter", "space", "enter"] {
    for name in names {
      child = css(".player", showing: name)
      (before, was_disabled) = (tab.screen(), is_announced_disabled(tab, child))
      tab.press_in(child, key)
      expect was_disabled == (tab.screen() == before)
      expect tab.is_focused(child)
    }
  }

  expect tab.count(css(".winner")) == if stage == :acting { 0 } else { 1 }
}

test "a solved row can be stepped through, but a tap can't spoil it" {
  tab = open_tab("/")
  solve_monday(tab)
  tab.click("2nd count")
  tap(tab, "Ivy Ben")
  expect tab.texts(css(".player.out .name")) == ["Ben", "Fay"]
  expect read_caption(tab) == "Monday is solved! It was rigged with 4 beats from Pip."
}

test "a count that would put Pip out is questioned" {
  tab = open_tab("/")
  fill(tab, "Monday", "Beats 6")
  expect read_caption(tab)
    == "Beat 6 lands on Pip, who wasn’t out 2nd. Try another start, length or earlier exit."
}

test "a row that's wrong is told why" {
  tab = open_tab("/")
  fill(tab, "Monday", "Ben 2nd, Ivy 3rd, Gus 4th, Start Pip, Beats 4")
  expect read_caption(tab) == "Not quite: 4 beats from Pip would send Gus out 3rd."
  fill(tab, "Monday", "Gus 2nd, Ben 4th, Start Gus, Beats 5")
  expect read_caption(tab)
    == "That counts out properly, but Ada says, “That rhyme had an even number of beats. I marched to it.”"
}

test "the children stand clockwise from the top, and the hand rests on the first beat" {
  tab = open_tab("/")
  fill(tab, "Monday", "Start Ivy")
  places = ["Ben", "Fay", "Gus", "Pip", "Ivy"].map(
    name => tab.attribute("Count out {name}", "style") else ""
  )
  expect places == ["0px -180px", "171px -56px", "106px 146px", "-106px 146px", "-171px -56px"].map(
    at => "translate: {at};"
  )
  expect tab.attribute(css(".beats[data-seat='4']"), "transform") == "translate(-97 -32)"
  expect tab.attribute(css(".hand"), "style") == "rotate: 288deg;"
}
