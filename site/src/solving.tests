// A player who goes by what's on the screen, and never looks up an answer.
import test_tabs { BrowserTab, css, open_tab }
import ./playing { fill, read_pointed_at, read_row, watch_hand }
import ./words/reader { Guess, all_guesses, chant, days, places }

with test_tabs

fn read_gossip(tab: BrowserTab) -> List<Text> {
  (tellers, remarks) = (tab.texts(css(".teller")), tab.texts(css(".scrap q")))
  List.filled_by(remarks.size, i => {
    if tellers[i].ends_with("watching") { remarks[i] } else { "{tellers[i]}: {remarks[i]}" }
  })
}

// Opens the next day, and returns the only game that fits it. Pip's crown isn't used as a clue.
fn deduce(tab: BrowserTab, earlier: [Guess]) -> Guess {
  tab.click(days[earlier.size])
  ring = tab.texts(css(".player .name"))
  expect tab.texts(css("thead th"))[1..=ring.size] == ring
  row = read_row(tab, earlier.size + 1)
  gossip = read_gossip(tab)
  var guesses = all_guesses(ring)
  for seat, cell in row.split(' ').list() {
    if places.find(cell) is some(place) {
      guesses.retain(guess => guess.order[place] == ring[seat])
    }
  }

  guesses.retain(guess => {
    truths = guess.true_remarks(earlier)
    gossip.all(remark => truths.has(remark))
  })

  expect guesses.size == 1
  guesses[0]
}

fn write_down(tab: BrowserTab, day: Str, guess: Guess) {
  for place, name in guess.order {
    if tab.is_visible("{name} on {day}") { fill(tab, day, "{name} {places[place]}") }
  }

  fill(tab, day, "Start {guess.start}, Beats {guess.beats}")
}

test "what's on the screen leaves one answer a day, which Pip wins and the page accepts" {
  set_time_limit(120s)
  (level, week, games) = each(("infants", 9999, 3), ("juniors", 2, 4), ("seniors", 7, 5))
  tab = open_tab("/?level={level}&week={week}")
  if each(false, true) { tab.click("Less gossip") }
  var solved = List<Guess>()
  for day in days[..games] {
    guess = deduce(tab, solved)
    expect guess.order.last() == "Pip"
    write_down(tab, day, guess)
    solved.push(guess)
    expect tab.count(css(".day .right")) == solved.size
  }

  expect tab.is_visible("Caught out!")
  tab.reload()
  expect tab.count(css(".day .right")) == games
}

// Reads the numbers in a style such as "translate: 156px -90px;".
fn read_style(tab: BrowserTab, selector: Str, unit: Str) -> List<F64> {
  style = tab.attribute(css(selector), "style") else panic("it has no style")
  style.replace(unit, "").replace(";", "").split(' ').list().filter_map(word => word.to_float())
}

// The browser leaves out a second number that's 0.
fn read_place(tab: BrowserTab, selector: Str) -> (F64, F64) {
  numbers = read_style(tab, selector, "px")
  (numbers[0], numbers.get(1) else 0.0)
}

test "in a ring of any size, the hand turns clockwise to where the child with the beat stands" {
  set_time_limit(5m)
  tab = open_tab("/?level={each("infants", "juniors", "seniors")}&week=7")
  guess = deduce(tab, [])
  write_down(tab, "Monday", guess)
  beats = watch_hand(tab, () => {
    (read_pointed_at(tab), read_style(tab, ".hand", "deg")[0], read_place(tab, ".pointed_at"))
  })

  var named = List<Text>(), latest_angle = -1.0
  for (name, angle, place) in beats {
    expect latest_angle < angle < latest_angle + 360.0
    latest_angle = angle
    named.push(name)

    // The children stand 180 from the middle, to the nearest pixel.
    aim = angle.to_radians()
    expect place == ((180.0 * aim.sin()).round(), (-180.0 * aim.cos()).round())
  }

  expect named == chant(guess.ring, guess.start, guess.beats)
  expect tab.texts(css(".winner .name")) == ["Pip"]
}
