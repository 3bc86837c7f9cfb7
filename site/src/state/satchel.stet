// What the browser keeps between visits.
import storage
import ../rules/levels { Level }
import ../rules/puzzle { Puzzle }
import ../rules/row { Row }
import ../rules/saved_row { SavedRow }
import ./address { Choice }

// This goes up whenever another tab saves some work.
pub var outside_changes = 0

live tables =
  storage.slot("tables", Map<Text, List<SavedRow>>(), on.outside_change: @outside_changes += 1)

// The next save sets such a text aside, under "tables.unread".
pub live is_unreadable = @tables.is_unreadable

// These are the weeks that were last open at each level, with the most recent at the end.
live bookmarks = storage.slot("bookmarks", List<Choice>())

live less_gossip = storage.slot("less_gossip", false)
pub live wants_less_gossip = @less_gossip.value

pub fn set_less_gossip(is_on: Bool) { @less_gossip.set(is_on) }

fn key_of(choice: Choice) -> Text { "{choice.level.name} {choice.week}" }

pub fn load_rows(choice: Choice, puzzle: Puzzle) -> List<Row> {
  saved = @tables.value.get(key_of(choice)) else []
  List.filled_by(puzzle.days.size, i => (saved.get(i) else SavedRow {}).restore(puzzle.days[i]))
}

pub fn save_rows(choice: Choice, rows: [Row]) {
  @tables.change(it => it[key_of(choice)] = rows.map(row => SavedRow.of(row)))
}

pub fn latest() -> Choice { @bookmarks.value.last() else Choice {} }

pub fn latest_at(level: Level) -> Choice {
  @bookmarks.value.first_where(it => it.level == level) else Choice { level }
}

pub fn bookmark(choice: Choice) {
  @bookmarks.change(it => {
    it.retain(other => other.level != choice.level)
    it.push(choice)
  })
}
