// Thinks up the gossip that makes a day worth solving. Nothing here has to be right, since
// `day.settle` drops what's false and adds what's missing.
import random { Rng }
import ./counting { all_lengths }
import ./game { Game }
import ./gossip { Scrap }

// The scraps of one kind, which differ only in their children or numbers.
type Kind = List<Scrap>

// `suspects` are the games that fit everything so far, including the answer.
pub data Mill { answer: Game, yesterday: Game?, suspects: List<Game>, gossip: List<Scrap> = [] }

// Adds at most one scrap of each kind, until there are no more than `goal` suspects.
pub fn Mill.narrow(edit self, take kinds: List<Kind>, goal: Int, edit rng: Rng) {
  rng.shuffle(edit kinds)
  for kind in kinds {
    if @suspects.size <= goal { return }
    scrap = rng.choice(kind.filter(it => @is_worth_telling(it, goal))) else continue
    @suspects = @suspects.filter(game => scrap.is_true(game, @yesterday))
    @gossip.push(scrap)
  }
}

// A good scrap clears at least a third of the suspects, but doesn't give the game away.
fn Mill.is_worth_telling(self, scrap: Scrap, goal: Int) -> Bool {
  if not scrap.is_true(@answer, @yesterday) { return false }
  left = @suspects.count(game => scrap.is_true(game, @yesterday))
  left * 3 <= @suspects.size * 2 and left * 2 >= goal
}

// Gossip about the length and the start can be used without counting anyone out.
pub fn plain_kinds(children: Size) -> List<Kind> {
  [
    [:length(:odd), :length(:even)],
    [:length(:in_threes)],
    all_lengths.map(beats => Scrap.length(:more_than(beats))),
    all_lengths.map(beats => Scrap.length(:fewer_than(beats))),
    [:length(:longer_than_yesterday), :length(:shorter_than_yesterday)],
    List.filled_by(4, i => Scrap.length(:off_yesterday_by(i + 1))),
    List.filled_by(children, seat => Scrap.start(:beside(seat))),
    pairs(children).filter(((a, b)) => a < b).map(((a, b)) => Scrap.start(:on_either(a, b))),
    List.filled_by(children - 1, turn => Scrap.start(:on_yesterdays_exit(turn))),
    [:start(:among_yesterdays_first(2)), :start(:among_yesterdays_first(3))],
  ]
}

// Everyone knows who won, so the winner is left out of gossip about the order.
pub fn order_kinds(answer: Game) -> List<Kind> {
  losers = answer.order[..answer.children - 1]
  couples = pairs(losers.size).map(((a, b)) => (losers[a], losers[b]))
  [
    couples.map(((a, b)) => Scrap.order(:before(a, b))),
    couples.map(((a, b)) => Scrap.order(:straight_after(a, b))),
    losers.map(seat => Scrap.order(:outlasted_neighbors(seat))),
    losers.map(seat => Scrap.order(:among_first(seat, 3))),
    List.filled_by(losers.size, turn => Scrap.order(:starter_out(turn))),
    List.filled_by(3, turn => Scrap.order(:side_by_side(turn))),
  ]
}

fn pairs(count: Size) -> List<(Size, Size)> {
  var found = List<(Size, Size)>()
  for a in 0..count {
    for b in 0..count {
      if a != b { found.push((a, b)) }
    }
  }

  found
}
