// Says why the tables are blank, if the page has opened on a save that it can't read.
import icons { Icon }
import ../state/satchel

pub view LossNotice() {
  var is_showing = false

  // A screen reader may pass over an alert that has its words from the start.
  task speak_up {
    await next_draw()
    @is_showing = satchel.is_unreadable
  }

  // The table's heading moves up into the notice's place.
  fn dismiss() {
    Window.focus("table-heading")
    @is_showing = false
  }

  <div class.loss={@is_showing}>
    <div role="alert">
      if @is_showing {
        "Your saved work couldn’t be read, so the tables are blank. The old copy has been kept."
      }
    </div>
    if @is_showing {
      <button class="ghost icon" aria-label="Dismiss" on.click={dismiss()}>
        <Icon name={icons.x}/>
      </button>
    }
  </div>
}
