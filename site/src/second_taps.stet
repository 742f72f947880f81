// A tap can put another button under the finger. If that one locks in a hand or discards a match,
// it ignores taps and clicks for a second, in case the same place is tapped again.

pub type Buttons = lock_in | in_summary | leave

const unseen_for = 1s

var shown_at = Map<Buttons, MonotonicTime>()

pub fn note_shown(buttons: Buttons) { @shown_at[buttons] = Clock.monotonic() }

// A key that presses a button makes a click too, but one with no count.
pub fn is_meant(press: PointerEvent, buttons: Buttons) -> Bool {
  since = @shown_at.get(buttons) else return true
  press.click_count == 0 or Clock.monotonic() - since >= unseen_for
}

// Any dialog may have had its Close over Leave.
task watch_dialogs {
  loop {
    await Window.wait_for_match("dialog")
    note_shown(:leave)
  }
}
