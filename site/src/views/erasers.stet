// The buttons for taking things back.
import icons { Icon }
import ../rules/row { Row }
import ../state/sheet

pub view Erasers() {
  <div>
    <button
      class="ghost icon"
      aria-label="Undo"
      data-tip="Undo"
      disabled={not sheet.can_undo}
      on.click={sheet.undo_change()}
    >
      <Icon name={icons.undo_2}/>
    </button>
    <button
      class="ghost icon"
      aria-label="Redo"
      data-tip="Redo"
      disabled={not sheet.can_redo}
      on.click={sheet.redo_change()}
    >
      <Icon name={icons.redo_2}/>
    </button>
    <button
      class="ghost icon"
      aria-label="Rub out this row"
      data-tip="Rub out this row"
      disabled={sheet.row == Row(sheet.day)}
      on.click={sheet.clear_row()}
    >
      <Icon name={icons.eraser}/>
    </button>
  </div>
}
