// Leaving a match, which asks first if that would resign it.
import widgets/dialog
import ./saved_match
import ./session

pub action leave() {
  skip if running

  // Another tab may move on while you're being asked.
  seen = copy saved_match.current
  if saved_match.is_unfinished and not await asks_to_resign() { return }
  session.leave(seen)
}

fn asks_to_resign() -> Bool {
  await dialog.confirm(
    "Resign this match?",
    detail: "It will count as a loss.",
    accept: "Resign",
    decline: "Keep playing",
  )
}
