// The address names the puzzle that's open, so that it can be sent to a friend.
import json { Json }
import router
import ../rules/levels { Level, Week }

pub data Choice { level: Level = :infants, week: Week = 1 }
pub Choice is Json

pub fn Choice.weeks_later(self, weeks: Int) -> Choice? {
  Choice { level: @level, week: try Week.of(@week + weeks) }
}

pub fn chosen() -> Choice? {
  level = try Level.from_name(try router.query("level"))
  week = try (try router.query("week")).to_int()
  Choice { level, week: try Week.of(week) }
}

pub fn show(choice: Choice) {
  router.replace("?level={choice.level.name}&week={choice.week}")
}
