import test_tabs { css, open_tab }
import ./playing {
  cross_off, fill, games_left, read_advice, read_row, seniors_7, solve_monday, square,
}

with test_tabs

test "the table opens with a few exits, and with Pip winning every game" {
  tab = open_tab("/")
  expect tab.texts(css("thead th")) == ["Game", "Ben", "Fay", "Gus", "Pip", "Ivy", "Start", "Beats"]
  expect read_row(tab, 1) == "? 1st ? Won ? ? ?"
  expect read_row(tab, 2) == "2nd ? 1st Won ? ? ?"
  expect read_row(tab, 3) == "? ? 3rd Won ? ? ?"
}

test "the gossip follows the row that's being worked on" {
  tab = open_tab("/")
  expect tab.texts(css("q")) == [
    "That rhyme had an even number of beats. I marched to it.",
    "There were fewer than 5 beats. Cross my heart.",
  ]
  tab.click("Tuesday")
  expect tab.texts(css("q")) == ["It started on whoever was out 2nd on Monday."]
  fill(tab, "Wednesday", "Beats 8")
  expect tab.is_visible("Wednesday’s gossip")
  expect tab.texts(css(".teller")) == ["Pip", "Mei, watching", "Gus", "Cal, watching"]
}

test "going to a cell turns to its day, before anything is picked" {
  tab = open_tab("/")
  tab.click("Start on Tuesday")
  expect tab.is_visible("Tuesday’s gossip")
}

test "a position that's given to a second child is taken from the first" {
  tab = open_tab("/")
  fill(tab, "Monday", "Ben 2nd, Gus 2nd, Ivy 4th")
  expect read_row(tab, 1) == "? 1st 2nd Won 4th ? ?"
  fill(tab, "Monday", "Ivy ?")
  expect read_row(tab, 1) == "? 1st 2nd Won ? ? ?"
}

test "a row is ticked only while it's right" {
  tab = open_tab("/")
  solve_monday(tab)
  expect read_row(tab, 1) == "2nd 1st 3rd Won 4th Pip 4"
  expect (tab.count(css(".day .right")), tab.count(css(".day .wrong"))) == (1, 0)
  fill(tab, "Monday", "Beats 5")
  expect (tab.count(css(".day .right")), tab.count(css(".day .wrong"))) == (0, 1)
}

test "a row that counts out properly but breaks the gossip is marked wrong" {
  tab = open_tab("/")
  fill(tab, "Monday", "Gus 2nd, Ivy 3rd, Ben 4th, Start Gus, Beats 5")
  expect (tab.count(css(".day .right")), tab.count(css(".day .wrong"))) == (0, 1)
}

test "the cells offer every start, every length and every position that isn't printed" {
  tab = open_tab(seniors_7)
  (column, options) = each(
    ("Start", "? Ada Dot Eli Gus Ivy Joe Mei Pip"),
    ("Beats", "? 3 4 5 6 7 8 9 10 11 12"),
    ("Mei", "? 1st 2nd 3rd 5th 6th 7th"),
  )
  expect tab.texts(css("[aria-label='{column} on Thursday'] option")).join(" ") == options
}

test "a day with the most gossip shows all of it" {
  tab = open_tab("/?level=infants&week=4600")
  tab.click("Wednesday")
  expect Set.of(tab.texts(css(".scrap"))).size == 7
}

test "lengths are crossed off for one day at a time" {
  tab = open_tab("/")
  for beats in [3, 5, 7, 5] { tab.click("Cross off {beats}") }
  expect tab.texts(css(".length[aria-pressed=true]")) == ["3", "7"]
  tab.click("Tuesday")
  expect tab.count(css(".length[aria-pressed=true]")) == 0
}

test "each hint takes one step and says why, until the row is solved" {
  tab = open_tab("/")
  tab.click("Hint")
  expect tab.texts(css(".length[aria-pressed=true]")) == ["3", "5", "7", "9", "11"]
  for _ in 0..6 { tab.click("Hint") }
  expect read_row(tab, 1) == "2nd 1st 3rd Won 4th Pip 4" and tab.is_disabled("Hint")

  tab.click("On to Tuesday")
  expect read_advice(tab) == []
  tab.click("Hint")
  expect read_advice(tab) == [
    "Dot says, “It started on whoever was out 2nd on Monday.” So it didn’t start on Fay, Gus, Pip or Ivy.",
  ]
  tab.click("Hint")
  tab.click("Hint")
  expect read_advice(tab)
    == ["Once Gus is out, the last beat has to land on Ben. So it can’t be 8."]
}

test "hints cross off starts, and then the lengths that have no game left" {
  tab = open_tab("/?level=seniors&week=1")
  for (left, advice) in [
    (20, "So it didn’t start on Ada, Cal, Fay, Ivy, Joe or Mei."),
    (6, "No game that’s left sends Fay out 1st with 3, 5, 6, 7, 8, 9 or 11 beats."),
    (4, "So it can’t be 4."),
    (2, "So it can’t be 12."),
    (2, "Only one length is left: 10 beats."),
  ] {
    tab.click("Hint")
    expect read_advice(tab)[0].contains(advice) and games_left(tab) == "{left} games left"
  }
}

test "hints take back crosses on the answer's start and square, one each" {
  tab = open_tab("/")
  cross_off(tab, "Pip")
  tab.click(square("4 beats from Pip"))
  for left in [40, 49, 50] {
    expect games_left(tab) == "{left} games left"
    tab.click("Hint")
  }

  expect games_left(tab) == "25 games left"
  expect read_advice(tab) == [
    "Ada says, “That rhyme had an even number of beats. I marched to it.” So it can’t be 3, 5, 7, 9 or 11.",
  ]
}

test "a hint doesn't lean on a day that hasn't been solved" {
  tab = open_tab("/")
  tab.click("Tuesday")
  tab.click("Hint")
  expect read_advice(tab) == ["This gossip mentions Monday, so solve that row first."]
  expect tab.count(css(".length[aria-pressed=true]")) == 0
}

test "a hint doesn't lean on a day that's filled in wrongly" {
  tab = open_tab("/")
  fill(tab, "Monday", "Gus 2nd, Ivy 3rd, Ben 4th, Start Gus, Beats {each(4, 5)}")
  tab.click("Tuesday")
  tab.click("Hint")
  expect read_advice(tab) == ["This gossip mentions Monday, so solve that row first."]
}

test "a hint about the start shows the first count" {
  tab = open_tab("/")
  fill(tab, "Monday", "Beats 4")
  tab.click("Hint")
  expect read_advice(tab) == ["To send Fay out 1st, 4 beats have to start on Pip."]
  expect tab.texts(css(".turn[aria-pressed=true] small")) == ["1st out"]
}

test "a hint waits for the day before only, and only if the gossip mentions it" {
  tab = open_tab(seniors_7)
  tab.click("Thursday")
  tab.click("Hint")
  expect read_advice(tab) == ["This gossip mentions Wednesday, so solve that row first."]

  tab.click("Wednesday")
  fill(tab, "Wednesday", "Start Dot, Beats 3")
  for place in ["2nd", "3rd", "4th", "5th", "6th"] {
    tab.click("Hint")
    expect tab.texts(css(".turn[aria-pressed=true] small")) == ["{place} out"]
  }

  tab.click("Hint")
  expect read_row(tab, 3) == "6th 3rd 5th 1st 7th 4th 2nd Won Dot 3"
  tab.click("Thursday")
  tab.click("Hint")
  expect tab.texts(css(".length[aria-pressed=true]")) == ["3", "5", "7", "9", "11"]
}

test "the rules can be read and put away" {
  tab = open_tab("/")
  tab.click("How to play")
  expect tab.has_text(css("dialog"), "3 to 12 beats")
  expect tab.has_text(css("dialog"), "The rough book") and tab.has_text(css("dialog"), "Try a game")
  expect tab.has_text(css("dialog"), "switch on “Less gossip”")
  tab.click("Back to the playground")
  expect tab.count(css("dialog")) == 0
}
