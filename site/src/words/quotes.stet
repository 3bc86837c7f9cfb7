// Puts gossip into the children's mouths.
import ../rules/children { Child }
import ../rules/counting { Seat }
import ../rules/gossip { LengthScrap, OrderScrap, StartScrap }
import ../rules/puzzle { Puzzle }
import ./names { ordinal, weekday }

pub data Quote { teller: Child, text: Text }

// What's said, and the seat of the "I" in it, if there is one.
type Line = (Seat?, Text)

// A scrap that names nobody is told by an onlooker, so that its teller gives nothing away.
pub fn quote(puzzle: Puzzle, day: Size, index: Size) -> Quote {
  yesterday = if day == 0 { "Sunday" } else { weekday(day - 1) }
  (speaker, text) = match puzzle.days[day].gossip[index] {
    :length(scrap) => length_line(scrap, yesterday)
    :start(scrap) => start_line(scrap, puzzle, yesterday)
    :order(scrap) => order_line(scrap, puzzle)
  }

  if speaker is some(seat) { return Quote { teller: puzzle.ring[seat], text } }
  onlookers = Child.all.filter(child => not puzzle.ring.has(child))
  position = puzzle.days[day].positions[index]
  Quote { teller: onlookers[(day * 2 + position) % onlookers.size], text }
}

// The page keeps room for this much, in a hint and in a caption.
pub const longest_citation =
  "Mei says, “It was 2 beats longer than Wednesday’s. Or was it 2 shorter?”"

pub fn cite(puzzle: Puzzle, day: Size, index: Size) -> Text {
  said = quote(puzzle, day, index)
  "{said.teller.label} says, “{said.text}”"
}

fn length_line(scrap: LengthScrap, yesterday: Str) -> Line {
  text: Text = match scrap {
    :odd => "That rhyme had an odd number of beats. I clapped along."
    :even => "That rhyme had an even number of beats. I marched to it."
    :in_threes => "The beats went in threes, with none left over."
    :more_than(limit) => "I counted {limit} beats, and it still wasn’t over."
    :fewer_than(limit) => "There were fewer than {limit} beats. Cross my heart."
    :longer_than_yesterday => "Pip picked a longer rhyme than {yesterday}’s."
    :shorter_than_yesterday => "Pip picked a shorter rhyme than {yesterday}’s."
    :off_yesterday_by(gap) =>
      "It was {gap.with_noun("beat", "beats")} longer than {yesterday}’s. Or was it {gap} shorter?"
  }

  (none, text)
}

fn start_line(scrap: StartScrap, puzzle: Puzzle, yesterday: Str) -> Line {
  match scrap {
    :not_on(seat) => (seat, "It didn’t start on me. So unfair.")
    :beside(seat) => (seat, "It started on someone right next to me.")
    :on_either(seat, other) =>
      (seat, "It started on me or on {puzzle.name(other)}. Not telling which!")
    :on_yesterdays_exit(turn) =>
      (none, "It started on whoever was out {ordinal(turn)} on {yesterday}.")
    :among_yesterdays_first(count) =>
      (none, "It started on one of the first {count} to go out on {yesterday}.")
  }
}

fn order_line(scrap: OrderScrap, puzzle: Puzzle) -> Line {
  match scrap {
    :before(other, seat) => (seat, "At least I stayed in longer than {puzzle.name(other)}.")
    :straight_after(seat, other) =>
      (seat, "{puzzle.name(other)} went out, and I was the very next.")
    :outlasted_neighbors(seat) => (seat, "I outlasted both of the children I first stood between.")
    :among_first(seat, count) => (seat, "I was one of the first {count} out. It’s a fix!")
    :starter_out(turn) => (none, "The one it started on was out {ordinal(turn)}.")
    :side_by_side(turn) => (
      none,
      "The {ordinal(turn)} and {ordinal(turn + 1)} out stood side by side from the beginning.",
    )
  }
}
