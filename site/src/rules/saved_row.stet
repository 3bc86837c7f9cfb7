// A row as the browser keeps it.
import json { Json }
import ./counting { Beats, Seat, all_lengths }
import ./day { Day }
import ./row { Row }

pub data SavedRow {
  exits: List<Seat?> = [],
  start: Seat? = none,
  beats: Beats? = none,
  crossed_off: List<Beats> = [],
}

pub SavedRow is Json

// Whether this has all that's written in a row, and nothing else.
spec fn SavedRow.records(self, row: Row) -> Bool {
  @exits == row.exits
    and @start == row.start
    and @beats == row.beats
    and every beats: Beats { @crossed_off.has(beats) == row.crossed_off.has(beats) }
}

spec fn belongs_to(row: Row, day: Day) -> Bool {
  is_start_in_ring = if row.start is some(seat) { seat < day.answer.children } else { true }
  row.is_printed_for(day) and is_start_in_ring and every exit in row.exits {
    if exit is some(seat) { seat < day.answer.children }
  }
}

pub fn SavedRow.of(row: Row) -> SavedRow {
  claim result.records(row)

  crossed_off = all_lengths.filter(beats => row.crossed_off.has(beats))
  SavedRow { exits: row.exits, start: row.start, beats: row.beats, crossed_off }
}

// What's saved may have been edited by hand, so it's written into a new row as a player would write
// it, and whatever doesn't belong there is left out. A value that breaks its type, such as 13
// beats, never gets here, since the browser's whole save then counts as unreadable.
pub fn SavedRow.restore(self, day: Day) -> Row {
  // Whatever was saved, the row has the day's printed exits, and names nobody outside the ring.
  claim belongs_to(result, day)

  // A row that was saved for this day comes back whole.
  claim every was: Row {
    if belongs_to(was, day) and @records(was) { @records(result) }
  }

  children = day.answer.children
  var row = Row(day)
  for turn, exit in @exits {
    invariant belongs_to(row, day) and row.start is none and row.crossed_off.is_empty()
    invariant every was: Row {
      if belongs_to(was, day) and @exits == was.exits {
        every other in 0..children {
          row.exits[other] == if other < turn { was.exits[other] } else { was.printed[other] }
        }
      }
    }

    if exit is some(seat) and seat < children and turn < children { row.write(seat, turn) }
  }

  if @start is some(seat) and seat < children { row.start = seat }
  spec written = row
  for at, beats in @crossed_off {
    invariant row.printed == written.printed
      and row.exits == written.exits
      and row.start == written.start
    invariant every length: Beats {
      row.crossed_off.has(length) == @crossed_off[..at].has(length)
    }

    row.cross_off(beats)
  }

  row.choose_beats(@beats)
  row
}
