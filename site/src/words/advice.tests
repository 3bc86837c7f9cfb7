import ../rules/counting { Beats, all_lengths }
import ../rules/crosses { Cross }
import ../rules/hints { next_hint }
import ../rules/levels { Level, Week }
import ../rules/row { Row }
import ../rules/samples { filled_row, sample_day, sample_puzzle, week_on_show }
import ../rules/saved_row { SavedRow }
import ../rules/setter { set_puzzle }
import ../rules/verdict { judge }
import ./guesses { as_guess, as_remark }
import ./quotes { cite, quote }
import ./reader { Guess, all_guesses, count_out, places }

// Takes hints until there are none, by when the row has to be solved.
fn follow_hints(puzzle: Puzzle, today: Size, take row: Row) -> List<Text> {
  var said = List<Text>()
  while next_hint(puzzle.days[today], row) is some(hint) {
    said.push(explain(hint, puzzle, today))
    hint.apply(edit row)
    expect said.size < 40
  }

  expect judge(puzzle.days[today], row) == :solved
  said
}

test "hints reason their way through a blank row" {
  expect follow_hints(sample_puzzle(), 0, Row(sample_day())) == [
    "Dot says, “The beats went in threes, with none left over.” So it can’t be 4, 5, 7, 8, 10 or 11.",
    "Ada says, “It started on me or on Pip. Not telling which!” So it didn’t start on Ben, Cal or Eli.",
    "No game that’s left sends Cal out 1st with 6, 9 or 12 beats.",
    "Only one length is left: 3 beats.",
    "To send Cal out 1st, 3 beats have to start on Ada.",
    "Counting on after Cal, beat 3 lands on Ada, who’s out 2nd.",
    "Counting on after Ada, beat 3 lands on Eli, who’s out 3rd.",
    "Counting on after Eli, beat 3 lands on Ben, who’s out 4th.",
  ]
}

test "the games that the gossip about the start leaves are then counted through" {
  puzzle = set_puzzle(:seniors, 1)
  gossip = "Dot says, “The one it started on was out 3rd.”"
  expect follow_hints(puzzle, 0, Row(puzzle.days[0]))[..5] == [
    "Cal says, “It started on someone right next to me.” So it didn’t start on Ada, Cal, Fay, Ivy, Joe or Mei.",
    "No game that’s left sends Fay out 1st with 3, 5, 6, 7, 8, 9 or 11 beats.",
    "To send Fay out 1st, 4 beats would have to start on Pip. But {gossip} So it can’t be 4.",
    "To send Fay out 1st, 12 beats would have to start on Pip. But {gossip} So it can’t be 12.",
    "Only one length is left: 10 beats.",
  ]
}

test "no start is crossed off once the length is chosen, or is the only one left" {
  var row = Row(sample_day())
  for beats in all_lengths[1..] { row.cross_off(:length(beats)) }
  expect follow_hints(sample_puzzle(), 0, row)[0] == "Only one length is left: 3 beats."
  row = Row(sample_day())
  row.choose_beats(3)
  expect follow_hints(sample_puzzle(), 0, row)[0]
    == "To send Cal out 1st, 3 beats have to start on Ada."
}

test "mistakes are put right first" {
  var row = filled_row(1, 12, [2, 1])
  for cross in [Cross.square(0, 3), :start(0), :length(3)] { row.cross_off(cross) }
  expect follow_hints(sample_puzzle(), 0, row)[..6] == [
    "It wasn’t 12 beats, so that’s crossed off.",
    "It didn’t start on Ben, so that’s rubbed out.",
    "You crossed off 3 too soon. Nothing rules it out.",
    "You crossed off starting on Ada too soon. Nothing rules it out.",
    "You crossed off 3 beats from Ada too soon. Nothing rules it out.",
    "Ben wasn’t out 2nd, so that’s rubbed out.",
  ]
}

test "hints solve any day, whatever has been written" (
  level: Level,
  week: Week,
  is_less: Bool,
  scribbles: SavedRow,
) {
  set_time_limit(120s)
  puzzle = week_on_show(level, week, is_less)
  for today, day in puzzle.days { _ = follow_hints(puzzle, today, scribbles.restore(day)) }
}

test "each hint cites the scrap that rules its lengths out" {
  puzzle = set_puzzle(:infants, 1)
  expect follow_hints(puzzle, 0, Row(puzzle.days[0]))[..2] == [
    "Ada says, “That rhyme had an even number of beats. I marched to it.” So it can’t be 3, 5, 7, 9 or 11.",
    "Cal says, “There were fewer than 5 beats. Cross my heart.” So it can’t be 6, 8, 10 or 12.",
  ]
}

test "no hint or citation is longer than the one that the page keeps room for" {
  set_time_limit(120s)
  level = each(Level.infants, Level.juniors, Level.seniors)
  for week in 1..=52 {
    puzzle = set_puzzle(level, week)
    for today, day in puzzle.days {
      hints = follow_hints(puzzle, today, Row(day))
      expect hints.all(hint => hint.char_count() <= longest_hint.char_count())
      expect hints[hints.size - 1].char_count() <= longest_solving_hint.char_count()
      for scrap in 0..day.gossip.size {
        expect cite(puzzle, today, scrap).char_count() <= longest_citation.char_count()
      }
    }
  }
}

fn bare_words(text: Str) -> List<Text> {
  text.replace(",", "").replace(".", "").split(' ').list().map(word => "{word}")
}

fn out_at(guess: Guess, place: Str) -> Text {
  guess.order[places.find(place) else panic("that isn't a place")]
}

// Whether "To send Cal out 1st, 6 beats have to start on Ada" is so.
fn is_only_start(ring: [Text], name: Str, place: Str, beats: Str, start: Str) -> Bool {
  fitting = all_guesses(ring).filter(it => "{it.beats}" == beats and out_at(it, place) == name)
  fitting.size == 1 and fitting[0].start == start
}

// Returns a hint's reason, and the games whose lengths or starts it says to cross off.
fn read_hint(hint: Str, ring: [Text]) -> (Text, List<Guess>) {
  (reason, conclusion) =
    hint.cut_text(if hint.starts_with("No game") { " with " } else { " So it " })
  named = bare_words(conclusion else "")
  (reason, all_guesses(ring).filter(it => named.has("{it.beats}") or named.has(it.start)))
}

// Reads a hint as a player would, and returns whether it stands up. `left` has the games that no
// hint has crossed off yet.
fn is_convincing(hint: Str, answer: Guess, earlier: [Guess], left: [Guess]) -> Bool {
  ring = answer.ring
  (reason, ruled_out) = read_hint(hint, ring)
  lengths = Set.of(ruled_out.map(it => it.beats)).keys()
  (lead, quoted) = reason.cut_text(" says, “")
  words = bare_words(lead)
  (teller, text) = (words[words.size - 1], (quoted else "").replace("”", ""))
  remark = if ring.has(teller) { "{teller}: {text}" } else { text }
  if quoted is not none and not answer.true_remarks(earlier).has(remark) { return false }

  match words {
    [_] => not ruled_out.any(it => it.true_remarks(earlier).has(remark))
    ["No", "game", "that’s", "left", "sends", name, "out", place] => out_at(answer, place) == name
      and not ruled_out.any(it => left.has(it) and out_at(it, place) == name)
    ["Once", first, "is", "out", .., second] => answer.order[..2] == [first, second]
      and ruled_out.all(it => it.order[..2] != answer.order[..2])
    ["To", "send", name, "out", place, beats, "beats", "would", .., start, "But", _] => {
      [length] = lengths else return false
      beats == "{length}"
        and is_only_start(ring, name, place, beats, start)
        and not count_out(ring, start, length).true_remarks(earlier).has(remark)
    }
    ["Only", "one", .., beats, "beats"] => beats == "{answer.beats}"
    ["To", "send", name, "out", place, beats, "beats", "have", .., start] =>
      start == answer.start and is_only_start(ring, name, place, beats, start)
    ["Counting", "from", start, "beat", beats, "lands", "on", name, .., "1st"] =>
      start == answer.start and beats == "{answer.beats}" and name == answer.order[0]
    ["Counting", "on", "after", latest, "beat", beats, "lands", "on", name, .., place] => beats
        == "{answer.beats}"
      and out_at(answer, place) == name
      and answer.order.find(latest).map(at => at + 1) == answer.order.find(name)
    else => false
  }
}

test "a player who checks each hint's sentence finds it true" {
  set_time_limit(120s)
  level = each(Level.infants, Level.juniors, Level.seniors)
  is_less = each(false, true)
  for week in 1..=52 {
    puzzle = week_on_show(level, week, is_less)
    ring = puzzle.ring.map(child => "{child.label}")
    answers = puzzle.days.map(day => as_guess(puzzle, day.answer))
    for today, day in puzzle.days {
      var left = all_guesses(ring)
      for hint in follow_hints(puzzle, today, Row(day)) {
        expect is_convincing(hint, answers[today], answers[..today], left)
        (_, ruled_out) = read_hint(hint, ring)
        left.retain(it => not ruled_out.has(it))
      }

      expect left.has(answers[today])
    }
  }
}

// The hints' two steps about the rough book, worked out from sentences. Returns the names or the
// numbers that the first one that's due would cross off.
fn rough_book_step(puzzle: Puzzle, today: Size, row: Row, answers: [Guess]) -> List<Text> {
  ring = answers[today].ring
  lengths = all_lengths.filter(beats => not row.crosses.has(:length(beats)))
  if row.beats is not none or lengths.size < 2 { return [] }
  starts = ring.filter(name => not row.crosses.has(:start(seat_of(ring, name))))
  for index in 0..puzzle.days[today].gossip.size {
    said = quote(puzzle, today, index)
    if not (said.text.starts_with("It started") or said.text.starts_with("It didn’t start")) {
      continue
    }

    remark = as_remark(said, puzzle)
    ruled_out =
      starts.filter(name => not count_out(ring, name, 3).true_remarks(answers[..today]).has(remark))
    if not ruled_out.is_empty() { return ruled_out }
  }

  turn = row.printed.find_where(it => it is not none) else panic("a row prints an exit")
  lengths
    .filter(beats => starts.all(name => {
      row.crosses.has(:square(seat_of(ring, name), beats))
        or count_out(ring, name, beats).order[turn] != answers[today].order[turn]
    }))
    .map(beats => "{beats}")
}

fn seat_of(ring: [Text], name: Str) -> Size {
  ring.find_where(it => it == name) else panic("that child isn't in the ring")
}

test "whatever is crossed off, the rough book's hints come just when they're due, and miss nothing" (
  level: Level,
  week: Week,
  is_less: Bool,
  squares: List<(u8, Beats)>,
  starts: (u8, u8)?,
) {
  set_time_limit(120s)
  puzzle = week_on_show(level, week, is_less)
  ring = puzzle.ring.map(child => "{child.label}")
  answers = puzzle.days.map(day => as_guess(puzzle, day.answer))
  for today, day in puzzle.days {
    var row = Row(day)
    for (seat, beats) in squares { row.cross_off(:square(Int(seat) % ring.size, beats)) }
    if starts is some((one, other)) {
      for seat in [one, other] { row.cross_off(:start(Int(seat) % ring.size)) }
    }

    var is_past_length_gossip = false
    while next_hint(day, row) is some(hint) {
      due = rough_book_step(puzzle, today, row, answers)
      match hint {
        :wrong_cross(_) | :against_length_gossip(_, _) => expect not is_past_length_gossip
        :against_start_gossip(_, seats) => expect seats.map(seat => ring[seat]) == due
        :against_crosses(lengths) => expect lengths.map(beats => "{beats}") == due
        else => expect due == []
      }

      is_past_length_gossip = hint is not (:wrong_cross(_) | :against_length_gossip(_, _))
      hint.apply(edit row)
    }
  }
}
