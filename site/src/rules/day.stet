// One day's game, with the clues that give it away.
import ./counting { Beats, Turn }
import ./game { Game, all_games, play }
import ./gossip { Scrap, tell_apart }

// `shown` has the turns whose exits are printed in the table from the beginning. `gossip` has
// the scraps on show, and `positions` says where each stood before any were put away.
pub type Day {
  pub readonly answer: Game,
  pub readonly yesterday: Game?,
  pub readonly shown: List<Turn>,
  pub readonly gossip: List<Scrap>,
  pub readonly positions: List<Size>,
  pub readonly scraps_put_away: Size,
}
  // Nobody tells a lie.
  claim every scrap in @gossip { scrap.is_true(@answer, @yesterday) }

  // The scraps are in the order that they were told.
  claim @positions.size == @gossip.size
  claim every later in 0..@positions.size {
    every earlier in 0..later { @positions[earlier] < @positions[later] }
  }

  // No other start and length fits the clues, whoever would win it.
  claim every start in 0..@answer.children {
    every beats: Beats {
      if start != @answer.start or beats != @answer.beats {
        rival = play(@answer.children, start, beats)
        not (has_exits(rival, @answer, @shown) and fits_gossip(rival, @gossip, @yesterday))
      }
    }
  }

pub fn has_exits(game: Game, answer: Game, shown: [Turn]) -> Bool {
  shown.all(turn => game.order.get(turn) == answer.order.get(turn))
}

fn fits_gossip(game: Game, gossip: [Scrap], yesterday: Game?) -> Bool {
  gossip.all(scrap => scrap.is_true(game, yesterday))
}

// Whether a game fits the day's clues, supposing that yesterday's went a certain way.
pub fn Day.fits(self, game: Game, yesterday: Game?) -> Bool {
  has_exits(game, @answer, @shown) and fits_gossip(game, @gossip, yesterday)
}

// Returns the position of the first scrap that would be false of a game.
pub fn Day.scrap_against(self, game: Game) -> Size? {
  claim if result is some(index) {
    @gossip.get(index) is some(scrap) and not scrap.is_true(game, @yesterday)
  }

  claim (result is none) == every scrap in @gossip { scrap.is_true(game, @yesterday) }

  @gossip.find_where(scrap => not scrap.is_true(game, @yesterday))
}

// The setter shows the first two exits, or any one but the winner's. The hints' reasons rely on it.
pub spec fn Day.has_foothold(self) -> Bool { is_foothold(@shown, @answer.children) }

pub spec fn is_foothold(shown: [Turn], children: Int) -> Bool {
  shown == [0, 1] or (shown.size == 1 and shown[0] < children - 1)
}

pub fn Day.mentions_yesterday(self) -> Bool { not fits_gossip(@answer, @gossip, none) }

// Keeps whatever is true of the proposed gossip, and adds more until it separates the answer from
// every other allowed start and length.
pub fn settle(answer: Game, yesterday: Game?, shown: List<Turn>, proposed: [Scrap]) -> Day {
  claim result.answer == answer and result.yesterday == yesterday and result.shown == shown
  claim result.scraps_put_away == 0 and every i, position in result.positions { position == i }

  var gossip = proposed.filter(scrap => scrap.is_true(answer, yesterday))
  rivals = all_games(answer.children)
  for at, rival in rivals {
    invariant every scrap in gossip { scrap.is_true(answer, yesterday) }
    invariant every other in rivals[..at] {
      other.is_counted_like(answer)
        or not has_exits(other, answer, shown)
        or not fits_gossip(other, gossip, yesterday)
    }

    if rival.is_counted_like(answer) { continue }
    if has_exits(rival, answer, shown) and fits_gossip(rival, gossip, yesterday) {
      gossip.push(tell_apart(answer, rival))
    }
  }

  positions: List<Size> = List.filled_by(gossip.size, index => index)
  Day { answer, yesterday, shown, gossip, positions, scraps_put_away: 0 }
}

// Whether some other game would fit the exits and the gossip, were it not for this scrap.
spec fn Day.needs(self, index: Int) -> Bool {
  any rival: Game {
    rival.children == @answer.children
      and not rival.is_counted_like(@answer)
      and has_exits(rival, @answer, @shown)
      and every other, scrap in @gossip { other == index or scrap.is_true(rival, @yesterday) }
  }
}

// Two scraps can each be spare while the other stays, so they're put away one at a time. The
// earlier ones are usually the plainer, and go first.
pub fn Day.without_spares(self) -> Day {
  claim result.answer == @answer and result.yesterday == @yesterday and result.shown == @shown

  // Every scrap that's left is needed. They're enough too, as they are for any Day.
  claim every index in 0..result.gossip.size { result.needs(index) }

  // No scrap is made up, moved or lost from the count.
  claim every i, scrap in result.gossip {
    any was in 0..@gossip.size {
      @gossip[was] == scrap and @positions[was] == result.positions[i]
    }
  }

  claim result.gossip.size + result.scraps_put_away == @gossip.size + @scraps_put_away

  rivals = all_games(@answer.children)
    .filter(game => not game.is_counted_like(@answer) and has_exits(game, @answer, @shown))
  var kept: List<Size> = List.filled_by(@gossip.size, index => index)
  prove every index in 0..@gossip.size { kept.has(index) }
  prove every rival in rivals { not fits_gossip(rival, @gossip, @yesterday) }

  for index in 0..@gossip.size {
    invariant kept.size <= @gossip.size and every one in kept { one < @gossip.size }
    invariant every later in 0..kept.size {
      every earlier in 0..later { kept[earlier] < kept[later] }
    }

    // What's kept still rules out every rival, and putting more away never makes a scrap spare.
    invariant every rival in rivals {
      any one in kept { not @gossip[one].is_true(rival, @yesterday) }
    }

    invariant every one in kept {
      one >= index or any rival in rivals {
        every other in kept { other == one or @gossip[other].is_true(rival, @yesterday) }
      }
    }

    others = kept.filter(other => other != index)
    is_spare =
      rivals.all(rival => others.any(other => not @gossip[other].is_true(rival, @yesterday)))
    if is_spare { kept = others }
  }

  Day {
    ..self,
    gossip: kept.map(index => @gossip[index]),
    positions: kept.map(index => @positions[index]),
    scraps_put_away: @scraps_put_away + @gossip.size - kept.size,
  }
}
