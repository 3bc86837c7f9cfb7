// The hand acting out a row.
import test_tabs { BrowserTab, css, open_tab, wait }
import ./playing { fill, read_caption, read_pointed_at, read_row, solve_monday, tap, watch_hand }

with test_tabs

// Returns each word of the show, with the child that it falls on.
fn read_show(tab: BrowserTab) -> Text {
  watch_hand(tab, () => "{tab.texts(css(".rhyme .now")).join(" ")} {read_pointed_at(tab)}")
    .join(" ")
}

test "solving a row has the hand act it out, a word to a child" {
  tab = open_tab("/")
  expect tab.is_disabled("Act it out")
  solve_monday(tab)
  expect read_show(tab)
    == [
      "Ip, Pip dip, Ivy you Ben skip! Fay",
      "Ip, Gus dip, Pip you Ivy skip! Ben",
      "Ip, Gus dip, Pip you Ivy skip! Gus",
      "Ip, Pip dip, Ivy you Pip skip! Ivy",
    ].join(" ")
  expect tab.texts(css(".winner .name")) == ["Pip"]
}

test "the hand keeps turning clockwise past the top of the ring" {
  tab = open_tab("/")
  solve_monday(tab)
  wait(100ms)
  for angle in [216, 288, 360, 432] {
    expect tab.attribute(css(".hand"), "style") == "rotate: {angle}deg;"
    wait(400ms)
  }
}

test "a wrong row is acted out as far as its first mistake" {
  tab = open_tab("/")
  fill(tab, "Monday", "Gus 2nd, Ben 3rd, Ivy 4th, Start Pip, Beats 4")
  tab.click("Act it out")
  tap(tab, "Ivy")
  expect read_show(tab) == "Ip, Pip dip, Ivy you Ben skip! Fay Ip, Gus dip, Pip you Ivy skip! Ben"
  expect read_caption(tab) == "Not quite: 4 beats from Pip would send Ben out 2nd."
  expect tab.texts(css(".turn[aria-pressed=true] small")) == ["2nd out"]
  expect read_row(tab, 1) == "3rd 1st 2nd Won 4th Pip 4"
}

test "a row that counts out properly is acted out in full, even if it breaks the gossip" {
  tab = open_tab("/")
  fill(tab, "Monday", "Gus 2nd, Ivy 3rd, Ben 4th, Start Gus, Beats 5")
  tab.click("Act it out")
  expect read_show(tab)
    == [
      "Ickle, Gus ockle, Pip off Ivy you Ben toddle! Fay",
      "Ickle, Gus ockle, Pip off Ivy you Ben toddle! Gus",
      "Ickle, Pip ockle, Ivy off Ben you Pip toddle! Ivy",
      "Ickle, Ben ockle, Pip off Ben you Pip toddle! Ben",
    ].join(" ")
}

test "a row whose first count is wrong gets only that count" {
  tab = open_tab("/")
  fill(tab, "Monday", "Ben 2nd, Gus 3rd, Ivy 4th, Start Ben, Beats 3")
  tab.click("Act it out")
  expect read_show(tab) == "Out Ben goes Fay you! Gus"
}

test "the show stops for good when it's interrupted" {
  tab = open_tab("/")
  solve_monday(tab)
  wait(1s)
  expect tab.count(css(".pointed_at")) == 1
  tab.click(each("Skip", "Tuesday", "2nd count", "Cross off 4"))
  wait(2s)
  expect tab.count(css(".pointed_at")) == 0 and tab.is_visible("Act it out")
}

test "sound is off until it's asked for, and the show runs to its end with it on" {
  tab = open_tab("/")
  expect tab.attribute("Sound", "aria-pressed") == "false"
  tab.click("Sound")
  expect tab.attribute("Sound", "aria-pressed") == "true"
  solve_monday(tab)
  expect read_show(tab).ends_with("skip! Ivy")
}

test "each child steps out once the last beat has landed on them" {
  tab = open_tab("/")
  solve_monday(tab)
  wait(2s)
  expect tab.texts(css(".pointed_at .name")) == ["Fay"] and tab.count(css(".player.out")) == 0
  wait(200ms)
  expect tab.texts(css(".player.out text")) == ["Fay", "1st"]
  wait(1800ms)
  expect tab.texts(css(".player.out text")) == ["Ben", "2nd", "Fay", "1st"]
}
