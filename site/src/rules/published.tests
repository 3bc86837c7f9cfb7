// A link or saved work names its puzzle by level and week alone, so no week may ever change. If a
// test here fails, don't update what it expects. Keep the old weeks, and give the new puzzles a
// level of their own.
import codec
import sha256 { Sha256 }
import ./gossip { Scrap }
import ./levels { Level }
import ./puzzle { Puzzle }
import ./setter { set_puzzle }

// This leaves out the wording, which can change without spoiling anyone's work.
fn describe(puzzle: Puzzle) -> List<Text> {
  days = puzzle.days.map(day => {
    shown = day.shown.map(turn => "{turn}").join(" ")
    gossip = day.gossip.map(scrap => describe_scrap(scrap)).join(", ")
    "{day.answer.beats} from {day.answer.start}; shows {shown}; {gossip}"
  })

  [puzzle.ring.map(child => child.label).join(" ")] + days
}

fn describe_scrap(scrap: Scrap) -> Text {
  match scrap {
    :length(:odd) => "odd"
    :length(:even) => "even"
    :length(:in_threes) => "in threes"
    :length(:more_than(limit)) => "over {limit}"
    :length(:fewer_than(limit)) => "under {limit}"
    :length(:longer_than_yesterday) => "longer"
    :length(:shorter_than_yesterday) => "shorter"
    :length(:off_yesterday_by(gap)) => "off by {gap}"
    :start(:not_on(seat)) => "not on {seat}"
    :start(:beside(seat)) => "beside {seat}"
    :start(:on_either(seat, other)) => "on {seat} or {other}"
    :start(:on_yesterdays_exit(turn)) => "on exit {turn}"
    :start(:among_yesterdays_first(count)) => "on first {count}"
    :order(:before(seat, other)) => "{seat} before {other}"
    :order(:straight_after(seat, other)) => "{seat} follows {other}"
    :order(:outlasted_neighbors(seat)) => "{seat} outlasts"
    :order(:among_first(seat, count)) => "{seat} in first {count}"
    :order(:starter_out(turn)) => "starter at {turn}"
    :order(:side_by_side(turn)) => "neighbors at {turn}"
  }
}

// Sets all of a level's weeks, checks the shape of each, and returns a hash of them all.
fn check_every_week(level: Level) -> Text {
  var hash = Sha256()
  for week in 1..=9999 {
    puzzle = set_puzzle(level, week)
    expect Set.of(puzzle.ring).size == puzzle.size
    for day in puzzle.days {
      expect 1 <= day.gossip.size <= 7
      expect day.shown == [0, 1] or (day.shown.size == 1 and day.shown[0] < puzzle.size - 1)
    }

    for line in describe(puzzle) { hash.add("{line}\n") }
  }

  codec.hex(hash.digest()[..8])
}

test "every Infants week is as it was published" {
  set_time_limit(5m)
  expect check_every_week(:infants) == "056dcfb54664f7d6"
}

test "every Juniors week is as it was published" {
  set_time_limit(5m)
  expect check_every_week(:juniors) == "9d444c97b2dea8d6"
}

test "every Seniors week is as it was published" {
  set_time_limit(5m)
  expect check_every_week(:seniors) == "2982b7330cc53b86"
}

// A hash only says that something has changed, and this may show what.
test "one week in full" {
  expect describe(set_puzzle(:seniors, 7)) == [
    "Ada Dot Eli Gus Ivy Joe Mei Pip",
    "6 from 7; shows 0; even, neighbors at 1, 5 before 0",
    "5 from 5; shows 2; under 8, off by 1, on 1 or 5, 1 in first 3",
    "3 from 1; shows 0; in threes, starter at 2",
    "10 from 1; shows 3; on exit 2, even",
    "4 from 2; shows 4; under 5, on 2 or 5",
  ]
}
