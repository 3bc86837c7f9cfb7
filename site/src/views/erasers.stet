// The buttons for taking things back.
import icons { Icon }
import ../rules/row { Row }
import ../state/sheet
import ./button { Button }

pub view Erasers() {
  <div>
    <Button
      class="ghost icon"
      aria-label="Undo"
      data-tip="Undo"
      is_off={not sheet.can_undo}
      on.press={sheet.undo_change()}
    >
      <Icon name={icons.undo_2}/>
    </Button>
    <Button
      class="ghost icon"
      aria-label="Redo"
      data-tip="Redo"
      is_off={not sheet.can_redo}
      on.press={sheet.redo_change()}
    >
      <Icon name={icons.redo_2}/>
    </Button>
    <Button
      class="ghost icon"
      aria-label="Rub out this row"
      data-tip="Rub out this row"
      is_off={sheet.row == Row(sheet.day)}
      on.press={sheet.clear_row()}
    >
      <Icon name={icons.eraser}/>
    </Button>
  </div>
}
