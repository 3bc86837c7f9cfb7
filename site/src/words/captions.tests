import ../rules/counting { all_lengths }
import ../rules/levels { Level }
import ../rules/samples { filled_row, sample_puzzle }
import ../rules/setter { set_puzzle }
import ./reader { Guess, count_out, places }

test "a row that counts out properly is told the scrap that it breaks, and not one that it keeps" {
  expect caption(sample_puzzle(), 0, filled_row(1, 12, [2, 1, 0, 4]), 4)
    == "That counts out properly, but Ada says, “It started on me or on Pip. Not telling which!”"
}

test "a solved row is named by its own day" {
  var puzzle = sample_puzzle()
  puzzle.add_day(6, [0], [])
  var row = Row(puzzle.days[1])
  row.choose_start(0)
  row.choose_beats(6)
  for turn, seat in [0, 2, 1, 4] { row.write(seat, turn) }
  expect caption(puzzle, 1, row, 4) == "Tuesday is solved! It was rigged with 6 beats from Ada."
}

test "an unfinished row is told what it lacks" {
  var row = filled_row(0, 3, [2, 0])
  expect caption(sample_puzzle(), 0, row, 3)
    == "Fill in the earlier exits to see where the beats fall."
  expect caption(sample_puzzle(), 0, row, 4) == "Pip wins, as ever. But the row still has a blank."
  row.choose_beats(none)
  expect caption(sample_puzzle(), 0, row, 4) == "Pip wins, as ever. But how many beats did it take?"
}

// Goes by names. `printed` has the name that the table gives for each place, or "?".
fn follow_try(guess: Guess, printed: [Text]) -> (List<Text>, Text) {
  for place, name in guess.order {
    if printed[place] != name and (printed[place] != "?" or printed.has(name)) {
      said = "Beat {guess.beats} lands on {name}, who wasn’t out {places[place]}."
      return (guess.order[..=place], said)
    }
  }

  (guess.order[..guess.order.size - 1], "That fits the table. Does it fit the gossip?")
}

test "every game that's tried stops where a player would stop it, and is told so" {
  set_time_limit(120s)
  level = each(Level.infants, Level.juniors, Level.seniors)
  for week in 1..=12 {
    puzzle = set_puzzle(level, week)
    ring = puzzle.ring.map(child => "{child.label}")
    for day in puzzle.days {
      printed: List<Text> =
        Row(day).printed.map(exit => if exit is some(seat) { ring[seat] } else { "?" })
      for start, name in ring {
        for beats in all_lengths {
          trial = Trial(day, start, beats)
          expect (trial.exits().map(seat => ring[seat]), trial_result(puzzle, trial))
            == follow_try(count_out(ring, name, beats), printed)
        }
      }
    }
  }
}
