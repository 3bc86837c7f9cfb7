import ../rules/hints { next_hint }
import ../rules/levels { Level, Week }
import ../rules/row { Row }
import ../rules/samples { filled_row, sample_day, sample_puzzle }
import ../rules/saved_row { SavedRow }
import ../rules/setter { set_puzzle }
import ../rules/verdict { judge }
import ./reader { Guess, all_guesses, count_out, places }

// Takes hints until there are none, by when the row has to be solved.
fn follow_hints(puzzle: Puzzle, today: Size, take row: Row) -> List<Text> {
  var said = List<Text>()
  while next_hint(puzzle.days[today], row) is some(hint) {
    said.push(explain(hint, puzzle, today))
    hint.apply(edit row)
    expect said.size < 40
  }

  expect judge(puzzle.days[today], row) == :solved
  said
}

test "hints reason their way through a blank row" {
  gossip = "Ada says, “It started on me or on Pip. Not telling which!”"
  expect follow_hints(sample_puzzle(), 0, Row(sample_day())) == [
    "Dot says, “The beats went in threes, with none left over.” So it can’t be 4, 5, 7, 8, 10 or 11.",
    "To send Cal out 1st, 6 beats would have to start on Cal. But {gossip} So it can’t be 6.",
    "To send Cal out 1st, 9 beats would have to start on Eli. But {gossip} So it can’t be 9.",
    "To send Cal out 1st, 12 beats would have to start on Ben. But {gossip} So it can’t be 12.",
    "Only one length is left: 3 beats.",
    "To send Cal out 1st, 3 beats have to start on Ada.",
    "Counting on after Cal, beat 3 lands on Ada, who’s out 2nd.",
    "Counting on after Ada, beat 3 lands on Eli, who’s out 3rd.",
    "Counting on after Eli, beat 3 lands on Ben, who’s out 4th.",
  ]
}

test "mistakes are put right first" {
  var row = filled_row(1, 12, [2, 1])
  row.cross_off(:length(3))
  expect follow_hints(sample_puzzle(), 0, row)[..4] == [
    "It wasn’t 12 beats, so that’s crossed off.",
    "It didn’t start on Ben, so that’s rubbed out.",
    "You crossed off 3 too soon. Nothing rules it out.",
    "Ben wasn’t out 2nd, so that’s rubbed out.",
  ]
}

test "hints solve any day, whatever has been written" (
  level: Level,
  week: Week,
  scribbles: SavedRow,
) {
  set_time_limit(120s)
  puzzle = set_puzzle(level, week)
  for today, day in puzzle.days { _ = follow_hints(puzzle, today, scribbles.restore(day)) }
}

test "each hint cites the scrap that rules its lengths out" {
  puzzle = set_puzzle(:infants, 1)
  expect follow_hints(puzzle, 0, Row(puzzle.days[0]))[..2] == [
    "Ada says, “That rhyme had an even number of beats. I marched to it.” So it can’t be 3, 5, 7, 9 or 11.",
    "Cal says, “There were fewer than 5 beats. Cross my heart.” So it can’t be 6, 8, 10 or 12.",
  ]
}

fn bare_words(text: Str) -> List<Text> {
  text.replace(",", "").replace(".", "").split(' ').list().map(word => "{word}")
}

fn out_at(guess: Guess, place: Str) -> Text {
  guess.order[places.find(place) else panic("that isn't a place")]
}

// Whether "To send Cal out 1st, 6 beats have to start on Ada" is so.
fn is_only_start(ring: [Text], name: Str, place: Str, beats: Str, start: Str) -> Bool {
  fitting = all_guesses(ring).filter(it => "{it.beats}" == beats and out_at(it, place) == name)
  fitting.size == 1 and fitting[0].start == start
}

// Reads a hint as a player would, and returns whether it stands up.
fn is_convincing(hint: Str, answer: Guess, earlier: [Guess]) -> Bool {
  ring = answer.ring
  (reason, conclusion) = hint.cut_text(" So it can’t be ")
  lengths = bare_words(conclusion else "").filter_map(word => word.to_int())
  ruled_out = all_guesses(ring).filter(it => lengths.has(it.beats))
  (lead, quoted) = reason.cut_text(" says, “")
  words = bare_words(lead)
  (teller, text) = (words[words.size - 1], (quoted else "").replace("”", ""))
  remark = if ring.has(teller) { "{teller}: {text}" } else { text }
  if quoted is not none and not answer.true_remarks(earlier).has(remark) { return false }

  match words {
    [_] => not ruled_out.any(it => it.true_remarks(earlier).has(remark))
    ["Once", first, "is", "out", .., second] => answer.order[..2] == [first, second]
      and ruled_out.all(it => it.order[..2] != answer.order[..2])
    ["To", "send", name, "out", place, beats, "beats", "would", .., start, "But", _] => {
      [length] = lengths else return false
      beats == "{length}"
        and is_only_start(ring, name, place, beats, start)
        and not count_out(ring, start, length).true_remarks(earlier).has(remark)
    }
    ["Only", "one", .., beats, "beats"] => beats == "{answer.beats}"
    ["To", "send", name, "out", place, beats, "beats", "have", .., start] =>
      start == answer.start and is_only_start(ring, name, place, beats, start)
    ["Counting", "from", start, "beat", beats, "lands", "on", name, .., "1st"] =>
      start == answer.start and beats == "{answer.beats}" and name == answer.order[0]
    ["Counting", "on", "after", latest, "beat", beats, "lands", "on", name, .., place] => beats
        == "{answer.beats}"
      and out_at(answer, place) == name
      and answer.order.find(latest).map(at => at + 1) == answer.order.find(name)
    else => false
  }
}

test "a player who checks each hint's sentence finds it true" {
  set_time_limit(120s)
  level = each(Level.infants, Level.juniors, Level.seniors)
  for week in 1..=52 {
    puzzle = set_puzzle(level, week)
    ring = puzzle.ring.map(child => "{child.label}")
    answers =
      puzzle.days.map(day => count_out(ring, puzzle.name(day.answer.start), day.answer.beats))
    for today, day in puzzle.days {
      hints = follow_hints(puzzle, today, Row(day))
      expect hints.filter(hint => not is_convincing(hint, answers[today], answers[..today])) == []
    }
  }
}
