// What's kept of a hand, so that you can look back at it.
import ./hand { Hand }
import ./showdown { Outcome }
import ./steps { Step }

// The hand as it stood after the lock-in, after each wager's last answer, and after each slide.
// It's empty for a hand that was locked in before histories were kept.
pub type History = List<Hand>

// Adds the hand that a step has left.
pub fn keep(edit history: History, step: Step, hand: Hand) {
  if step == :lock_in or (not history.is_empty() and hand.phase != :answering) {
    history.push(hand)
  }
}

// A step adds the hand that it left, unless that's still being arranged, or waits for an answer.
// Nothing is rewritten, and a history never begins after the lock-in.
pub spec fn is_kept(later: History, earlier: History, step: Step, hand: Hand) -> Bool {
  is_added = match step {
    :arrange(_) => false
    :lock_in => true
    else => earlier.size > 0 and not hand.pots.is_waiting()
  }

  later == if is_added { earlier + [hand] } else { earlier }
}

// The history has got as far as the hand on the table, or the wager that's being answered there.
pub fn leads_to(history: History, hand: Hand) -> Bool {
  last = history.last() else return true
  hand.phase != :arranging and (hand.phase == :answering or last == hand)
}

pub fn ends_with(history: History, outcomes: [Outcome; 3]) -> Bool {
  last = history.last() else return true
  last.outcomes() == outcomes
}
