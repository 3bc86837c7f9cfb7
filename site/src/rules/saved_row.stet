// A row as the browser keeps it.
import json { Json }
import ./counting { Beats, Seat }
import ./crosses { Cross }
import ./day { Day }
import ./row { Row }

// `crossed_off` has the lengths, which were all that the first release could cross off.
pub data SavedRow {
  exits: List<Seat?> = [],
  start: Seat? = none,
  beats: Beats? = none,
  crossed_off: List<Beats> = [],
  crossed_starts: List<Seat> = [],
  crossed_squares: List<(Seat, Beats)> = [],
}

pub SavedRow is Json

// Whether this has all that's written in a row, and nothing else.
spec fn SavedRow.records(self, row: Row) -> Bool {
  @exits == row.exits
    and @start == row.start
    and @beats == row.beats
    and every cross: Cross { @has_cross(cross) == row.crosses.has(cross) }
}

spec fn SavedRow.has_cross(self, cross: Cross) -> Bool {
  match cross {
    :length(beats) => @crossed_off.has(beats)
    :start(seat) => @crossed_starts.has(seat)
    :square(seat, beats) => @crossed_squares.has((seat, beats))
  }
}

spec fn belongs_to(row: Row, day: Day) -> Bool {
  is_start_in_ring = if row.start is some(seat) { seat < day.answer.children } else { true }
  are_crosses_in_ring = every cross in row.crosses { cross.is_in_ring(day.answer.children) }
  row.is_printed_for(day) and is_start_in_ring and are_crosses_in_ring and every exit in row.exits {
    if exit is some(seat) { seat < day.answer.children }
  }
}

pub fn SavedRow.of(row: Row) -> SavedRow {
  claim result.records(row)

  var saved = SavedRow { exits: row.exits, start: row.start, beats: row.beats }
  for cross in row.crosses {
    invariant every other: Cross {
      saved.has_cross(other) == (row.crosses.has(other) and not _rest.has(other))
    }

    match cross {
      :length(beats) => saved.crossed_off.push(beats)
      :start(seat) => saved.crossed_starts.push(seat)
      :square(seat, beats) => saved.crossed_squares.push((seat, beats))
    }
  }

  // The same work is saved as the same text, whatever order it was done in.
  saved.crossed_off.sort()
  saved.crossed_starts.sort()
  saved.crossed_squares.sort()
  saved
}

// What's saved may have been edited by hand, so it's written into a new row as a player would write
// it, and whatever doesn't belong there is left out. A value that breaks its type, such as 13
// beats, never gets here, since the browser's whole save then counts as unreadable.
pub fn SavedRow.restore(self, day: Day) -> Row {
  // Whatever was saved, the row has the day's printed exits, and names nobody outside the ring.
  claim belongs_to(result, day)

  // A row that was saved for this day comes back whole.
  claim every was: Row {
    if belongs_to(was, day) and @records(was) { @records(result) }
  }

  children = day.answer.children
  var row = Row(day)
  for turn, exit in @exits {
    invariant belongs_to(row, day) and row.start is none and row.crosses.is_empty()
    invariant every was: Row {
      if belongs_to(was, day) and @exits == was.exits {
        every other in 0..children {
          row.exits[other] == if other < turn { was.exits[other] } else { was.printed[other] }
        }
      }
    }

    if exit is some(seat) and seat < children and turn < children { row.write(seat, turn) }
  }

  crosses = @crosses_in_ring(children)
  spec written = row
  for at, cross in crosses {
    invariant row.printed == written.printed and row.exits == written.exits
    invariant every other: Cross { row.crosses.has(other) == crosses[..at].has(other) }

    row.cross_off(cross)
  }

  row.choose(if @start is some(seat) and seat < children { seat } else { none }, @beats)
  row
}

fn SavedRow.crosses_in_ring(self, children: Size) -> List<Cross> {
  claim every cross: Cross {
    result.has(cross) == (@has_cross(cross) and cross.is_in_ring(children))
  }

  crosses = @crossed_off.map(beats => Cross.length(beats))
    + @crossed_starts.map(seat => Cross.start(seat))
    + @crossed_squares.map(((seat, beats)) => Cross.square(seat, beats))
  crosses.filter(cross => cross.is_in_ring(children))
}
