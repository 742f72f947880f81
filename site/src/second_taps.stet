// A press can give a button a new meaning, or put another button under the finger. If that one
// confirms a step or discards a match, it waits a moment, in case the same place is pressed again.
import ./saved_match
import ./views/look_back
import ./views/summary

// Those in the summary are Rematch and Choose a rival.
pub type Button = main | in_summary | leave

// Which button waits after what, for how long, and whether it ignores keys as well as taps.
pub table Cause       | button: Button | wait: Duration | stops_keys: Bool {
  // The main button confirms every step, so a double click would confirm the next one unseen.
  // Half a second is the usual setting for a double click, for which a page can't ask.
  main_pressed        | :main          | 500ms          | true
  // After a deal, which may be another tab's, the main button is Lock in.
  deal                | :main          | 1s             | false
  summary_opened      | :in_summary    | 1s             | false
  // Unlike a look back's own Close, this one can lie over the summary's buttons.
  no_look_back_closed | :in_summary    | 1s             | false
  // Any dialog's Close can lie over Leave, and so can a toast's ×.
  dialog_closed       | :leave         | 1s             | false
  toast_tapped        | :leave         | 1s             | false
}

var noted_at = Map<Cause, MonotonicTime>()

// The main button and the toasts call this. The tasks below watch for the other causes.
pub fn note(cause: Cause) { @noted_at[cause] = Clock.monotonic() }

// A shortcut makes no click. Enter or Space on a button makes one, but with no count.
pub fn is_meant(click: PointerEvent?, button: Button) -> Bool {
  is_key = (click?.click_count else 0) == 0
  for cause, since in @noted_at {
    applies = cause.button == button and (cause.stops_keys or not is_key)
    if applies and Clock.monotonic() - since < cause.wait { return false }
  }

  true
}

// The cards that you're splitting, in whatever order.
live cards_to_split = if saved_match.phase == :arranging {
  saved_match.current.map(game => Set.of(game.hand.sight(:you).own.cards()))
} else {
  none
}

// A deal's wait is over once its cards are locked in.
task watch_deals {
  loop {
    before = copy @cards_to_split
    await until @cards_to_split != before
    if @cards_to_split is none { _ = @noted_at.swap_remove(:deal) } else { note(:deal) }
  }
}

task watch_summary {
  run while summary.is_open

  note(:summary_opened)
}

task watch_no_look_back {
  loop {
    await until look_back.is_missing
    await until not look_back.is_missing
    note(:no_look_back_closed)
  }
}

// This hears a dialog open too, but nothing behind it can be pressed until it closes.
task watch_dialogs {
  loop {
    await Window.wait_for_match("dialog")
    note(:dialog_closed)
  }
}
