// Keeps the focus where a player who's using keys can see it.
import browser
import ./scroll
import ./sheet

// Whether the last thing pressed was a key, and not a mouse or a finger.
pub var is_using_keys = false

task watch_presses {
  document.on_keydown(event => notice_key(event.key), capture: true)
  document.on_pointerdown(_ => @is_using_keys = false, capture: true)
}

// These may be held for a click or the wheel.
fn notice_key(key: Str) {
  if key is not "Shift" | "Control" | "Alt" | "Meta" { @is_using_keys = true }
}

// What has the focus, or had it last.
var last_holder: Element? = none

// The focus also arrives when the player comes back to the window, which mustn't scroll it.
task bring_stand_ins_into_sight {
  document.on_focusin(_ => {
    holder = document.active_element else return
    if @is_using_keys and @last_holder != holder and holder.matches(".stand-in") {
      scroll.bring_into_sight(holder)
    }

    @last_holder = holder
  })
}

// The browser drops the focus from whatever a style hides.
pub fn leave_when_hidden(part: HTMLElement) {
  part.on_focusout(_ => if not part.check_visibility() { go_to_today_if_using_keys() })
}

// Opening a week, as Back may, draws the notebook and the playground afresh, which drops any focus
// in them.
task recover_in_new_week {
  restart on sheet.choice

  await next_draw()
  if @last_holder is some(holder) and not holder.is_connected { go_to_today_if_using_keys() }
}

// After a click or a tap this does nothing, since it would scroll the page away from the pointer.
pub action go_to_today_if_using_keys() {
  restart if running

  if not @is_using_keys { return }
  await next_draw()
  document.element("button.day[aria-current]").focus(focus_visible: true)
}
