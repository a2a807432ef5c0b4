// A press that comes just after the pile has changed was meant for what was there before, so for a
// moment its buttons take none.
import tab

const length = 2s

// Pauses when it's first drawn, and whenever `subject` changes.
pub helper pause_on(subject: Text) {
  // What has been on the screen for the whole pause. A new subject differs from this as soon as
  // it's drawn, so there's no moment at which its buttons are live.
  var seen: Text? = none
  var is_press_early = false
  pub live is_on = @seen != subject

  task wait_out {
    run while tab.visible
    restart on subject

    if not @is_on { return }
    @seen = none
    await sleep(length)
    @seen = subject
  }

  // Call this as a pointer or a finger goes down, since it may be lifted after the pause.
  pub fn begin_press() { @is_press_early = @is_on }

  // A click that a key made has no count.
  pub fn ignores(click: PointerEvent) -> Bool {
    @is_on or (@is_press_early and click.click_count > 0)
  }
}

// Every button that votes, rules or closes a vote is one of these.
pub view PausingButton(pause: pause_on, on.press, children: view(), ...button) {
  <button
    disabled={pause.is_on}
    on.click={if pause.ignores(event) { event.prevent_default() } else { await on.press() }}
    ...
  >
    children()
  </button>
}
