// Keeps the focus where a player who's using keys can see it.
import browser
import ./sheet

// Whether the last thing pressed was a key, and not a mouse or a finger.
pub var is_by_keys = false

task watch_presses {
  document.on_keydown(event => notice_key(event.key), capture: true)
  document.on_pointerdown(_ => @is_by_keys = false, capture: true)
}

// These may be held for a click or the wheel.
fn notice_key(key: Str) {
  if key is not "Shift" | "Control" | "Alt" | "Meta" { @is_by_keys = true }
}

// Opening a week draws the notebook and the playground afresh, which drops any focus in them.
task follow_to_week {
  restart on sheet.choice

  await next_draw()
  if document.active_element?.tag_name == "BODY" { go_to_today() }
}

pub action go_to_today() {
  restart if running

  if not @is_by_keys { return }
  await next_draw()
  document.element("button.day[aria-current]").focus(focus_visible: true)
}
