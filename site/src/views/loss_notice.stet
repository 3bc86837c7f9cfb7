// Says why the tables are blank, if the page has opened on a save that it can't read.
import icons { Icon }
import ../state/satchel

pub view LossNotice() {
  var is_showing = false

  // A screen reader may pass over an alert that has its words from the start.
  task speak_up {
    await next_draw()
    @is_showing = satchel.is_unreadable
  }

  // This takes the focus when its button goes, so that a screen reader keeps its place.
  <div class.loss={@is_showing} tabindex="-1">
    <div role="alert">
      if @is_showing {
        "Your saved work couldn’t be read, so the tables are blank. The old copy has been kept."
      }
    </div>
    if @is_showing {
      <button class="ghost icon" aria-label="Dismiss" on.click={@is_showing = false}>
        <Icon name={icons.x}/>
      </button>
    }
  </div>
}
