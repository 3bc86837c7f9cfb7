// The ring, with the day's exits in order and a line that says what's going on.
import ../rules/counting { Turn }
import ../state/sheet
import ../words/captions { caption }
import ../words/names { ordinal }
import ./ring { Ring }

pub view Playground() {
  <section class="playground" aria-label="The playground">
    <div class="turns" role="group" aria-label="The count to look at">
      for turn in 0..sheet.puzzle.size - 1 { <TurnButton turn={turn}/> }
    </div>
    <Ring/>
    <p class="caption" role="status">{caption(sheet.puzzle, sheet.today, sheet.row, sheet.turn)}</p>
  </section>
}

view TurnButton(turn: Turn) {
  <button
    class="plain turn"
    class.written={sheet.row.printed[turn] is none}
    aria-label="{ordinal(turn)} count"
    aria-pressed={turn == sheet.turn}
    on.click={sheet.look_at(turn)}
  >
    <small>"{ordinal(turn)} out"</small>
    <b>
      if sheet.row.exits[turn] is some(seat) { {sheet.puzzle.name(seat)} } else { "?" }
    </b>
  </button>
}
