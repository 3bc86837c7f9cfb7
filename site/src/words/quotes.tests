import ../rules/game { all_games }
import ../rules/gossip { Scrap }
import ../rules/levels { Level }
import ../rules/samples { sample_puzzle, week_on_show }
import ../rules/setter { set_puzzle }
import ./guesses { as_guess, as_remark }
import ./reader { all_guesses }

// Monday's 3 beats sent out Cal, Ada, Eli and Ben. Tuesday's 6 start on Ada, and send out Ada, Cal,
// Ben and Eli. A false scrap would be dropped, so each sentence below has to be true of that.
fn said_on_tuesday(scrap: Scrap) -> Text {
  var puzzle = sample_puzzle()
  puzzle.add_day(6, [], [scrap])
  said = quote(puzzle, 1, 0)
  "{said.teller.label}: {said.text}"
}

test "an onlooker tells the gossip that names nobody" {
  expect said_on_tuesday(:length(:even))
    == "Gus: That rhyme had an even number of beats. I marched to it."
  expect said_on_tuesday(:length(:in_threes))
    == "Gus: The beats went in threes, with none left over."
  expect said_on_tuesday(:length(:more_than(5)))
    == "Gus: I counted 5 beats, and it still wasn’t over."
  expect said_on_tuesday(:length(:fewer_than(7)))
    == "Gus: There were fewer than 7 beats. Cross my heart."
  expect said_on_tuesday(:order(:starter_out(0))) == "Gus: The one it started on was out 1st."
  expect said_on_tuesday(:order(:side_by_side(1)))
    == "Gus: The 2nd and 3rd out stood side by side from the beginning."
}

test "gossip about yesterday names the day" {
  expect said_on_tuesday(:length(:longer_than_yesterday))
    == "Gus: Pip picked a longer rhyme than Monday’s."
  expect said_on_tuesday(:length(:off_yesterday_by(3)))
    == "Gus: It was 3 beats longer than Monday’s. Or was it 3 shorter?"
  expect said_on_tuesday(:start(:on_yesterdays_exit(1)))
    == "Gus: It started on whoever was out 2nd on Monday."
  expect said_on_tuesday(:start(:among_yesterdays_first(2)))
    == "Gus: It started on one of the first 2 to go out on Monday."
}

test "the children in the ring speak for themselves" {
  expect said_on_tuesday(:start(:not_on(1))) == "Ben: It didn’t start on me. So unfair."
  expect said_on_tuesday(:start(:beside(4))) == "Eli: It started on someone right next to me."
  expect said_on_tuesday(:start(:on_either(0, 2)))
    == "Ada: It started on me or on Cal. Not telling which!"
  expect said_on_tuesday(:order(:before(2, 4))) == "Eli: At least I stayed in longer than Cal."
  expect said_on_tuesday(:order(:straight_after(1, 2)))
    == "Ben: Cal went out, and I was the very next."
  expect said_on_tuesday(:order(:outlasted_neighbors(1)))
    == "Ben: I outlasted both of the children I first stood between."
  expect said_on_tuesday(:order(:among_first(1, 3)))
    == "Ben: I was one of the first 3 out. It’s a fix!"
}

expect length_line(:odd, "Monday").1 == "That rhyme had an odd number of beats. I clapped along."

expect length_line(:shorter_than_yesterday, "Monday").1
  == "Pip picked a shorter rhyme than Monday’s."

// The claims take `Scrap.is_true` on trust, and a player only has the sentence.
test "a sentence is true of just the games that its scrap is" {
  set_time_limit(120s)
  level = each(Level.infants, Level.juniors, Level.seniors)
  for week in 1..=52 {
    puzzle = set_puzzle(level, week)
    answers = puzzle.days.map(day => as_guess(puzzle, day.answer))
    for today, day in puzzle.days {
      for game in all_games(puzzle.size) {
        truths = as_guess(puzzle, game).true_remarks(answers[..today])
        for index, scrap in day.gossip {
          remark = as_remark(quote(puzzle, today, index), puzzle)
          expect truths.has(remark) == scrap.is_true(game, day.yesterday)
        }
      }
    }
  }
}

// No claim covers `mentions_yesterday`, which decides whether a day's hints have to wait.
test "a day leans on the one before just when a sentence names it" {
  set_time_limit(120s)
  level = each(Level.infants, Level.juniors, Level.seniors)
  is_less = each(false, true)
  for week in 1..=52 {
    puzzle = week_on_show(level, week, is_less)
    for today, day in puzzle.days {
      said = List.filled_by(day.gossip.size, index => quote(puzzle, today, index).text).join(" ")
      expect day.mentions_yesterday() == (today > 0 and said.contains(reader.days[today - 1]))
    }
  }
}

fn all_quotes(puzzle: Puzzle, today: Size) -> List<Quote> {
  List.filled_by(puzzle.days[today].gossip.size, index => quote(puzzle, today, index))
}

test "less gossip is what a player would keep, with the same words, tellers and order" {
  set_time_limit(120s)
  level = each(Level.infants, Level.juniors, Level.seniors)
  for week in 1..=52 {
    whole = set_puzzle(level, week)
    less = whole.without_spares()
    answers = whole.days.map(day => as_guess(whole, day.answer))
    for today, day in whole.days {
      answer = answers[today]
      suspects = all_guesses(answer.ring)
        .filter(guess => day.shown.all(turn => guess.order[turn] == answer.order[turn]))
        .map(guess => guess.true_remarks(answers[..today]))
      var kept = all_quotes(whole, today)
      for said in all_quotes(whole, today) {
        others = kept.filter(other => other != said)
        if count_fitting(suspects, others, whole) == 1 { kept = others }
      }

      expect all_quotes(less, today) == kept and count_fitting(suspects, kept, whole) == 1
      expect less.days[today].scraps_put_away == day.gossip.size - kept.size
      for said in kept {
        expect count_fitting(suspects, kept.filter(other => other != said), whole) > 1
      }
    }
  }
}

// Each suspect is a game, given as all that could truly be said of it.
fn count_fitting(suspects: [Set<Text>], gossip: [Quote], puzzle: Puzzle) -> Int {
  suspects.count(truths => gossip.all(said => truths.has(as_remark(said, puzzle))))
}
