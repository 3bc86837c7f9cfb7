// What Hint does and says. That its words move nothing is in layout.tests.
import test_tabs { css, open_tab, wait }
import ./playing {
  cross_off, fill, games_left, read_advice, read_row, seniors_7, solve_monday, solve_tuesday,
  square, try_game,
}
import ./rules/hints { next_hint }
import ./rules/levels { Level }
import ./rules/row { Row }
import ./rules/setter { set_puzzle }
import ./words/advice { explain }
import ./words/names { weekday }

with test_tabs

test "each hint takes one step and says why, until the row is solved" {
  tab = open_tab("/")
  tab.click("Hint")
  expect tab.texts(css(".length[aria-pressed=true]")) == ["3", "5", "7", "9", "11"]
  for _ in 0..6 { tab.click("Hint") }
  expect read_row(tab, 1) == "2nd 1st 3rd Won 4th Pip 4" and tab.is_disabled("Hint")

  tab.click("On to Tuesday")
  expect read_advice(tab) == []
  tab.click("Hint")
  expect read_advice(tab) == [
    "Dot says, “It started on whoever was out 2nd on Monday.” So it didn’t start on Fay, Gus, Pip or Ivy.",
  ]
  tab.click("Hint")
  tab.click("Hint")
  expect read_advice(tab)
    == ["Once Gus is out, the last beat has to land on Ben. So it can’t be 8."]
}

test "hints cross off starts, and then the lengths that have no game left" {
  tab = open_tab("/?level=seniors&week=1")
  for (left, advice) in [
    (20, "So it didn’t start on Ada, Cal, Fay, Ivy, Joe or Mei."),
    (6, "No game that’s left sends Fay out 1st with 3, 5, 6, 7, 8, 9 or 11 beats."),
    (4, "So it can’t be 4."),
    (2, "So it can’t be 12."),
    (2, "Only one length is left: 10 beats."),
  ] {
    tab.click("Hint")
    expect read_advice(tab)[0].contains(advice) and games_left(tab) == "{left} games left"
  }
}

test "hints take back crosses on the answer's start and square, one each" {
  tab = open_tab("/")
  cross_off(tab, "Pip")
  tab.click(square("4 beats from Pip"))
  for left in [40, 49, 50] {
    expect games_left(tab) == "{left} games left"
    tab.click("Hint")
  }

  expect games_left(tab) == "25 games left"
  expect read_advice(tab) == [
    "Ada says, “That rhyme had an even number of beats. I marched to it.” So it can’t be 3, 5, 7, 9 or 11.",
  ]
}

test "hints take back a wrong length and then a wrong start, each as one step to undo" {
  tab = open_tab("/")
  fill(tab, "Monday", "Start Gus, Beats 5")
  cross_off(tab, "3")
  for advice in [
    "It wasn’t 5 beats, so that’s crossed off.",
    "It didn’t start on Gus, so that’s rubbed out.",
  ] {
    tab.click("Hint")
    expect read_advice(tab) == [advice] and games_left(tab) == "40 games left"
  }

  for _ in 0..2 { tab.click("Undo") }
  expect read_row(tab, 1) == "? 1st ? Won ? Gus 5" and games_left(tab) == "45 games left"
}

test "a hint's words outlast a Redo that isn't there, but go for good at Undo" {
  tab = open_tab("/")
  tab.click("Hint")
  advice = read_advice(tab)
  expect advice.size == 1 and games_left(tab) == "25 games left"
  tab.press("ctrl+shift+z")
  expect read_advice(tab) == advice
  tab.click("Undo")
  expect games_left(tab) == "50 games left" and read_advice(tab) == [] and tab.is_disabled("Undo")
  tab.click("Redo")
  expect games_left(tab) == "25 games left" and read_advice(tab) == []
}

test "a hint doesn't lean on a day that hasn't been solved" {
  tab = open_tab("/")
  tab.click("Tuesday")
  tab.click("Hint")
  expect read_advice(tab) == ["This gossip mentions Monday, so solve that row first."]
  expect tab.count(css(".length[aria-pressed=true]")) == 0
}

test "a hint doesn't lean on a day that's filled in wrongly" {
  tab = open_tab("/")
  fill(tab, "Monday", "Gus 2nd, Ivy 3rd, Ben 4th, Start Gus, Beats {each(4, 5)}")
  tab.click("Tuesday")
  tab.click("Hint")
  expect read_advice(tab) == ["This gossip mentions Monday, so solve that row first."]
}

test "a hint that has to wait is no step to undo, and leaves a try on show" {
  tab = open_tab("/")
  tab.click("Tuesday")
  try_game(tab, "3 beats from Ben")
  wait(1m)
  tab.click("Hint")
  waiting = "This gossip mentions Monday, so solve that row first."
  expect read_advice(tab) == [waiting] and tab.is_visible("Write it in") and tab.is_disabled("Undo")
  tab.press("ctrl+z")
  expect read_advice(tab) == [waiting] and tab.is_visible("Write it in")
}

test "a hint about the start shows the first count" {
  tab = open_tab("/")
  fill(tab, "Monday", "Beats 4")
  tab.click("Hint")
  expect read_advice(tab) == ["To send Fay out 1st, 4 beats have to start on Pip."]
  expect tab.texts(css(".turn[aria-pressed=true] small")) == ["1st out"]
}

test "a hint waits for the day before only, and only if the gossip mentions it" {
  tab = open_tab(seniors_7)
  tab.click("Thursday")
  tab.click("Hint")
  expect read_advice(tab) == ["This gossip mentions Wednesday, so solve that row first."]

  tab.click("Wednesday")
  fill(tab, "Wednesday", "Start Dot, Beats 3")
  for place in ["2nd", "3rd", "4th", "5th", "6th"] {
    tab.click("Hint")
    expect tab.texts(css(".turn[aria-pressed=true] small")) == ["{place} out"]
  }

  tab.click("Hint")
  expect read_row(tab, 3) == "6th 3rd 5th 1st 7th 4th 2nd Won Dot 3"
  tab.click("Thursday")
  tab.click("Hint")
  expect tab.texts(css(".length[aria-pressed=true]")) == ["3", "5", "7", "9", "11"]
}

test "the hint that solves the week gives its reason" {
  tab = open_tab("/")
  solve_monday(tab)
  solve_tuesday(tab)
  fill(tab, "Wednesday", "Ben 1st, Ivy 2nd, Fay 4th, Beats 8")
  tab.click("Hint")
  expect tab.is_visible("Caught out!")
  expect read_advice(tab) == ["To send Gus out 3rd, 8 beats have to start on Pip."]
}

test "the page gives the reason for every hint, from a blank week to a solved one" {
  set_time_limit(120s)
  level = each(Level.infants, Level.juniors, Level.seniors)
  puzzle = set_puzzle(level, 3)
  tab = open_tab("/?level={level.name}&week=3")
  for today, day in puzzle.days {
    tab.click(weekday(today))
    var row = Row(day)
    while next_hint(day, row) is some(hint) {
      tab.click("Hint")
      expect read_advice(tab) == [explain(hint, puzzle, today)]
      hint.apply(edit row)
    }
  }

  expect tab.is_visible("Caught out!")
}
