import test_tabs { css, open_tab, wait }
import ./playing { solve_by_hints, solve_week }
import ./words/reader { days }

with test_tabs

test "a solved week still shows the gossip of the day that's picked" {
  tab = open_tab("/")
  solve_week(tab)
  expect tab.is_visible("Caught out!") and tab.texts(css(".scrap")).size == 4
  if each(false, true) { tab.reload() }
  tab.click("Monday")
  expect tab.texts(css(".teller")) == ["Ada, watching", "Cal, watching"]
  expect tab.texts(css(".scrap q")) == [
    "That rhyme had an even number of beats. I marched to it.",
    "There were fewer than 5 beats. Cross my heart.",
  ]
  tab.click("Tuesday")
  expect tab.texts(css(".teller")) == ["Dot, watching"]
  expect tab.texts(css(".scrap q")) == ["It started on whoever was out 2nd on Monday."]
}

// Wednesday of Infants week 4600 has the most gossip that a day can, and Seniors the longest table.
test "solving a week takes no day's gossip away, and leaves the stamp in sight" {
  set_time_limit(5m)
  (level, week, games) = each(("infants", 4600, 3), ("juniors", 2, 4), ("seniors", 7, 5))
  tab = open_tab("/?level={level}&week={week}")
  tab.resize(1280, 800)
  var gossip = List<List<Text>>()
  for day in days[..games] {
    tab.click(day)
    scraps = tab.texts(css(".scrap"))
    expect not scraps.is_empty()
    solve_by_hints(tab)
    expect tab.texts(css(".scrap")) == scraps
    gossip.push(scraps)
  }

  wait(1s)
  for i in reverse 0..games {
    stamp = tab.bounding_box(css(".stamp"))
    page_top = tab.bounding_box(css("html")).y
    expect stamp.y >= 0.0 and stamp.y + stamp.height - page_top <= 800.0
    expect tab.texts(css(".scrap")) == gossip[i] and tab.is_visible("Pip’s rhymes")
    if i > 0 { tab.click(days[i - 1]) }
  }
}
