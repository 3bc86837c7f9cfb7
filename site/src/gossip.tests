// The scraps that are on show, and the Less gossip switch.
import test_tabs { BrowserTab, css, open_tab, role, wait }
import ./playing {
  fill, games_left, read_advice, read_caption, read_row, seniors_7, solve_by_hints, solve_week,
  try_game,
}
import ./words/reader { days }

with test_tabs

fn flip(tab: BrowserTab) { tab.click("Less gossip") }

fn is_on(tab: BrowserTab) -> Bool { tab.is_checked(role(:switch, "Less gossip")) }

fn tellers(tab: BrowserTab) -> List<Text> { tab.texts(css(".teller")) }

fn spares(tab: BrowserTab) -> List<Text> { tab.texts(css(".spares")) }

test "the gossip follows the row that's being worked on" {
  tab = open_tab("/")
  expect tab.texts(css("q")) == [
    "That rhyme had an even number of beats. I marched to it.",
    "There were fewer than 5 beats. Cross my heart.",
  ]
  tab.click("Tuesday")
  expect tab.texts(css("q")) == ["It started on whoever was out 2nd on Monday."]
  fill(tab, "Wednesday", "Beats 8")
  expect tab.is_visible("Wednesday’s gossip")
  expect tab.texts(css(".teller")) == ["Pip", "Mei, watching", "Gus", "Cal, watching"]
}

test "a day with the most gossip shows all of it" {
  tab = open_tab("/?level=infants&week=4600")
  tab.click("Wednesday")
  expect Set.of(tab.texts(css(".scrap"))).size == 7
}

test "a solved week still shows the gossip of the day that's picked" {
  tab = open_tab("/")
  solve_week(tab)
  expect tab.is_visible("Caught out!") and tab.texts(css(".scrap")).size == 4
  if each(false, true) { tab.reload() }
  tab.click("Monday")
  expect tab.texts(css(".teller")) == ["Ada, watching", "Cal, watching"]
  expect tab.texts(css(".scrap q")) == [
    "That rhyme had an even number of beats. I marched to it.",
    "There were fewer than 5 beats. Cross my heart.",
  ]
  tab.click("Tuesday")
  expect tab.texts(css(".teller")) == ["Dot, watching"]
  expect tab.texts(css(".scrap q")) == ["It started on whoever was out 2nd on Monday."]
}

// Wednesday of Infants week 4600 has the most gossip that a day can, and Seniors the longest table.
test "solving a week takes no day's gossip away, and leaves the stamp in sight" {
  set_time_limit(5m)
  (level, week, games) = each(("infants", 4600, 3), ("juniors", 2, 4), ("seniors", 7, 5))
  tab = open_tab("/?level={level}&week={week}")
  tab.resize(1280, 800)
  var gossip = List<List<Text>>()
  for day in days[..games] {
    tab.click(day)
    scraps = tab.texts(css(".scrap"))
    expect not scraps.is_empty()
    solve_by_hints(tab)
    expect tab.texts(css(".scrap")) == scraps
    gossip.push(scraps)
  }

  wait(1s)
  for i in reverse 0..games {
    stamp = tab.bounding_box(css(".stamp"))
    page_top = tab.bounding_box(css("html")).y
    expect stamp.y >= 0.0 and stamp.y + stamp.height - page_top <= 800.0
    expect tab.texts(css(".scrap")) == gossip[i] and tab.is_visible("Pip’s rhymes")
    if i > 0 { tab.click(days[i - 1]) }
  }
}

test "the switch puts a spare scrap away, and brings it back" {
  tab = open_tab(seniors_7)
  all_three = tab.texts(css(".scrap"))
  expect tellers(tab) == ["Ben, watching", "Cal, watching", "Ada"]
  expect not is_on(tab) and spares(tab) == []
  flip(tab)
  expect tellers(tab) == ["Cal, watching", "Ada"]
  expect tab.texts(css(".scrap q")) == [
    "The 2nd and 3rd out stood side by side from the beginning.",
    "At least I stayed in longer than Joe.",
  ]
  expect is_on(tab) and spares(tab) == ["1 spare scrap is put away."]
  flip(tab)
  expect tab.texts(css(".scrap")) == all_three and spares(tab) == []
}

test "a hint goes by the scraps on show, and doesn't wait for a day that none of them mentions" {
  tab = open_tab("/?level=seniors&week=1")
  tab.click("Friday")
  tab.click("Hint")
  expect read_advice(tab) == ["This gossip mentions Thursday, so solve that row first."]
  flip(tab)
  expect read_advice(tab) == [] and spares(tab) == ["3 spare scraps are put away."]
  expect tellers(tab) == ["Gus, watching"]
  expect tab.texts(css(".scrap q")) == ["The one it started on was out 6th."]
  tab.click("Hint")
  expect read_advice(tab) == [
    "To send Ivy out 3rd, 3 beats would have to start on Ivy. But Gus says, “The one it started on was out 6th.” So it can’t be 3.",
  ]
  expect games_left(tab) == "72 games left"
  flip(tab)
  expect read_advice(tab) == [] and games_left(tab) == "72 games left"
}

test "a day with no spare scrap is as it was" {
  tab = open_tab("/")
  flip(tab)
  expect tellers(tab) == ["Ada, watching", "Cal, watching"] and spares(tab) == []
  tab.click("Hint")
  expect tab.texts(css(".length[aria-pressed=true]")) == ["3", "5", "7", "9", "11"]
  tab.click("Tuesday")
  tab.click("Hint")
  expect read_advice(tab) == ["This gossip mentions Monday, so solve that row first."]
}

test "a verdict quotes a scrap that's on show" {
  tab = open_tab("/?level=juniors&week=3")
  tab.click("Tuesday")
  try_game(tab, "4 beats from Gus")
  tab.click("Skip")
  tab.click("Write it in")
  expect read_caption(tab)
    == "That counts out properly, but Eli says, “I counted 7 beats, and it still wasn’t over.”"
  row = read_row(tab, 2)
  flip(tab)
  expect read_row(tab, 2) == row
  expect read_caption(tab)
    == "That counts out properly, but Ivy says, “Ada went out, and I was the very next.”"
}

test "switching leaves a try on show, and adds nothing to undo" {
  tab = open_tab(seniors_7)
  tab.click("Hint")
  expect games_left(tab) == "40 games left"
  try_game(tab, "6 beats from Pip")
  tab.click("Skip")
  saved = tab.stored(:local, "tables")
  flip(tab)
  expect games_left(tab) == "40 games left" and tab.is_visible("Write it in")
  expect tab.stored(:local, "tables") == saved
  tab.click("Undo")
  expect games_left(tab) == "80 games left" and is_on(tab) and tab.is_disabled("Undo")
  flip(tab)
  tab.click("Redo")
  expect games_left(tab) == "40 games left" and not is_on(tab)
}

test "a try that's under way goes on to its result, whichever tab switches" {
  (tab, other) = (open_tab(seniors_7), open_tab("/"))
  try_game(tab, "4 beats from Dot")
  if each(false, true) { flip(tab) } else { flip(other) }
  expect is_on(tab) and tab.is_visible("Skip") and games_left(tab) == "80 games left"
  wait(1m)
  expect games_left(tab) == "79 games left" and tab.is_visible("Put it away")
}

test "the setting is remembered, is the same in every tab, and isn't in the address" {
  one = open_tab(seniors_7)
  flip(one)
  expect one.address() == seniors_7
  one.reload()
  expect is_on(one) and tellers(one) == ["Cal, watching", "Ada"]
  other = open_tab("/?level=seniors&week=1")
  other.click("Tuesday")
  expect tellers(other) == ["Ada", "Dot, watching"]
  flip(other)
  expect not is_on(one) and tellers(one) == ["Ben, watching", "Cal, watching", "Ada"]
}

test "the setting follows the player to another level and week" {
  tab = open_tab("/")
  flip(tab)
  tab.click("Juniors")
  for _ in 0..2 { tab.click("Next week") }
  tab.click("Tuesday")
  expect is_on(tab) and tellers(tab) == ["Ivy", "Ivy"]
}

test "no hint is ever left quoting a scrap that's put away, whichever tab switches" {
  (tab, other) = (open_tab(seniors_7), open_tab("/"))
  tab.click("Hint")
  expect read_advice(tab)[0].contains("Ben says")
  switcher = if each(false, true) { tab } else { other }
  always(() => tellers(tab).has("Ben, watching") or read_advice(tab) == [], () => flip(switcher))
  expect is_on(tab) and read_advice(tab) == []
  tab.click("Undo")
  expect games_left(tab) == "80 games left"
}

test "what's written for the day before has no say in what's spare" {
  tab = open_tab("/?level=seniors&week=1")
  flip(tab)
  fill(tab, "Thursday", "Beats {each(3, 12)}")
  tab.click("Friday")
  expect tellers(tab) == ["Gus, watching"]
}

test "a solved week stays solved, and has its spare scraps put away" {
  tab = open_tab("/")
  solve_week(tab)
  flip(tab)
  expect tab.is_visible("Caught out!") and tab.count(css(".day .right")) == 3
  expect tellers(tab) == ["Mei, watching", "Gus", "Cal, watching"]
  expect spares(tab) == ["1 spare scrap is put away."]
}

test "the switch works when its setting is damaged or can't be saved" {
  tab = open_tab(seniors_7)
  fill(tab, "Monday", "Beats 6")
  tab.store(:local, "less_gossip", "[oops")
  tab.set_storage_full(each(false, true))
  tab.reload()
  expect not is_on(tab) and tab.value("Beats on Monday") == "6"
  flip(tab)
  expect is_on(tab) and tellers(tab) == ["Cal, watching", "Ada"]
}

test "Space works the switch, which keeps the focus and lets Undo's keys through" {
  tab = open_tab(seniors_7)
  tab.click("Hint")
  tab.press_in("Less gossip", "space")
  expect is_on(tab) and tab.is_focused("Less gossip")
  tab.press("ctrl+z")
  expect is_on(tab) and games_left(tab) == "80 games left"
  tab.press("space")
  expect not is_on(tab)
}
