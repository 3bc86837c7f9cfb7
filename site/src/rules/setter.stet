// Sets the puzzle for a level and a week. The same two always give the same puzzle.
import random { Rng }
import ./children { Child, smallest }
import ./counting { RingSize, Turn, all_lengths }
import ./day { has_exits, is_foothold }
import ./game { Game, all_games }
import ./gossip { Scrap }
import ./levels { Foothold, Level }
import ./puzzle { Puzzle }
import ./rumors { Mill, order_kinds, plain_kinds }

pub fn set_puzzle(level: Level, week: Int) -> Puzzle {
  claim every day in result.days { day.has_foothold() }

  var rng = random.stream(week, Int(level))
  var puzzle = Puzzle(gather_ring(level.children, edit rng))
  footholds = level.footholds()
  for i, beats in rng.sample(all_lengths, footholds.size) {
    (shown, gossip) = choose_clues(
      puzzle.rigged(beats),
      puzzle.latest_game(),
      footholds[i],
      level.suspects,
      edit rng,
    )
    puzzle.add_day(beats, shown, gossip)
  }

  puzzle
}

// The others stand in alphabetical order, which makes it easier to count along the table.
fn gather_ring(size: RingSize, edit rng: Rng) -> List<Child> {
  others = Child.all.filter(child => child != smallest)
  var ring = rng.sample(others, size - 1).sorted_by(child => Int(child))
  ring.insert(rng.below(size), smallest)
  ring
}

// The clues are chosen in the order that a person would use them: the opening exits, the plain
// gossip, and then whatever takes counting to check.
fn choose_clues(
  answer: Game,
  yesterday: Game?,
  foothold: Foothold,
  goal: Int,
  edit rng: Rng,
) -> (List<Turn>, List<Scrap>) {
  claim is_foothold(result.0, answer.children)

  var shown = opening_turns(foothold)
  suspects = all_games(answer.children).filter(game => has_exits(game, answer, shown))
  var mill = Mill { answer, yesterday, suspects }
  is_later = foothold == :later
  mill.narrow(plain_kinds(answer.children), if is_later { goal + 2 } else { goal }, edit rng)
  if is_later {
    shown.push(rng.between(1, answer.children / 2))
    mill.suspects.retain(game => has_exits(game, answer, shown))
  }

  mill.narrow(order_kinds(answer), 1, edit rng)
  (shown, mill.gossip)
}

fn opening_turns(foothold: Foothold) -> List<Turn> {
  match foothold {
    :first_two => [0, 1]
    :first => [0]
    :later => []
  }
}
