// Your moves in the match. Each is saved, and then clears whatever it has made out of date.
import widgets/toasts
import ./career { Move }
import ./drafting
import ./game { Game }
import ./rival/characters { Rival }
import ./rival_notice
import ./rules/steps { Step }
import ./saved_match
import ./sound
import ./views/summary

pub fn start(rival: Rival) { _ = try_move(:start(rival), saved_match.current) }

pub fn leave(take seen: Game?) { _ = try_move(:leave, seen) }

// Confirms the draft, or after a showdown goes on to the next hand or the summary.
pub fn advance() {
  now = saved_match.phase else return
  if drafting.draft.step(now) is some(step) {
    _ = take_step(step)
  } else if saved_match.is_unfinished {
    _ = try_move(:deal_next, saved_match.current)
  } else {
    summary.open()
  }
}

// Tries a move within a hand, and then gives its sound and any notice. Returns false if it's
// dropped.
pub fn take_step(step: Step) -> Bool {
  before = saved_match.current?.hand.sight(:you) else return false
  if not try_move(:step(step), saved_match.current) { return false }
  game = saved_match.current else panic("a step leaves the match on the table")
  sound.play_after(step, game)
  rival_notice.show_if_gap_filled(game, before)
  true
}

// Has any move saved, and clears what was chosen before it. If the match is no longer as you had
// `seen` it, this says so, drops the move and returns false.
fn try_move(move: Move, take seen: Game?) -> Bool {
  is_made = saved_match.save_move(move, seen)
  if not is_made { toasts.show("The match has moved on in another tab.") }

  // Until the lock-in, the draft keeps the splits that Undo goes back to.
  if is_made and move is :step(:arrange(_)) { drafting.put_back() } else { start_afresh() }
  is_made
}

pub fn start_afresh() {
  drafting.clear()
  summary.close()
  rival_notice.clear()
}
