// What a press on Hint does, and the words that it leaves.
import ../rules/hints { next_hint }
import ../words/advice { explain, explain_wait }
import ./edits
import ./satchel
import ./sheet
import ./work

// The reason for the latest hint, which lasts until the row changes or is left, or the gossip is
// switched.
pub var advice: Text? = none

pub fn take_hint() {
  hint = next_hint(sheet.day, work.row) else return
  if sheet.day.mentions_yesterday() and work.verdicts[sheet.today - 1] is not :solved {
    @advice = explain_wait(sheet.today - 1)
    return
  }

  edits.apply_hint(hint)
  @advice = explain(hint, sheet.puzzle, sheet.today)
}

pub fn clear_advice() { @advice = none }

// The last hint may quote a scrap that's now put away, whichever tab did the switching.
task clear_advice_on_switch {
  restart on satchel.wants_less_gossip

  clear_advice()
}
