// A button that's sometimes off. `disabled` would drop the keyboard's focus, so this only says that
// it's disabled, ignores presses, and is skipped by Tab.
pub view Button(is_off: Bool, on.press, children: view(), ...button) {
  <button
    aria-disabled={is_off}
    tabindex={if is_off { -1 }}
    on.click={if not is_off { on.press() }}
    ...
  >
    children()
  </button>
}
