// The buttons for taking things back.
import icons { Icon }
import ../rules/row { Row }
import ../state/edits
import ../state/sheet
import ../state/work
import ./button { Button }

pub view Erasers() {
  <div>
    <Button
      class="ghost icon"
      aria-label="Undo"
      data-tip="Undo"
      is_off={not work.can_undo}
      on.press={edits.retrace(:undo)}
    >
      <Icon name={icons.undo_2}/>
    </Button>
    <Button
      class="ghost icon"
      aria-label="Redo"
      data-tip="Redo"
      is_off={not work.can_redo}
      on.press={edits.retrace(:redo)}
    >
      <Icon name={icons.redo_2}/>
    </Button>
    <Button
      class="ghost icon"
      aria-label="Rub out this row"
      data-tip="Rub out this row"
      is_off={work.row == Row(sheet.day)}
      on.press={edits.clear_row()}
    >
      <Icon name={icons.eraser}/>
    </Button>
  </div>
}
