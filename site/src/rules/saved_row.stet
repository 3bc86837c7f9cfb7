// A row as the browser keeps it.
import json { Json }
import ./counting { Beats, Seat, all_lengths }
import ./day { Day }
import ./row { Row }

pub data SavedRow {
  exits: List<Seat?> = [],
  start: Seat? = none,
  beats: Beats? = none,
  crossed_off: List<Beats> = [],
}

pub SavedRow is Json

pub fn SavedRow.of(row: Row) -> SavedRow {
  crossed_off = all_lengths.filter(beats => row.crossed_off.has(beats))
  SavedRow { exits: row.exits, start: row.start, beats: row.beats, crossed_off }
}

// What's saved may have been edited by hand, so it's written into a new row as a player would write
// it, and whatever doesn't belong there is left out.
pub fn SavedRow.restore(self, day: Day) -> Row {
  children = day.answer.children
  var row = Row(day)
  for turn, exit in @exits {
    if exit is some(seat) and seat < children and turn < children { row.write(seat, turn) }
  }

  if @start is some(seat) and seat < children { row.start = seat }
  for beats in @crossed_off { row.cross_off(beats) }
  row.choose_beats(@beats)
  row
}
