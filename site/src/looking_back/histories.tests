// Whole hands for tests to share, in which the rival's moves are given.
import ../rules/hand { Calls, Hand }
import ../rules/history { History }
import ../rules/layout { Slot }
import ../rules/pots { Bets, Chips }
import ../rules/samples { checked_to, hand_of }

const dex_sample = "5d 6s 7s 8d 9c  Tc Ts 4c -- Kd  Js 3c 6d Ac Td"

pub fn locked_in(yours: Str, rivals: Str) -> History { [checked_to(1, hand_of(yours, rivals))] }

// The rival calls every row that you outbid it on, unless `rival_calls` says otherwise.
pub fn wager(
  edit history: History,
  yours: Bets,
  rivals: Bets,
  calls: Calls = [true; 3],
  rival_calls: Calls = [true; 3],
) {
  var hand = latest(history)
  hand.bet(yours, rivals)
  if hand.is_waiting_for(:rival) { hand.answer(:rival, rival_calls) }
  if hand.is_waiting_for(:you) { hand.answer(:you, calls) }
  history.push(hand)
}

pub fn slide(edit history: History, yours: Slot?, rivals: Slot?) {
  var hand = latest(history)
  hand.slide(yours, rivals)
  history.push(hand)
}

pub fn latest(history: History) -> Hand { history.last() else panic("it wasn't locked in") }

// From a wager to the showdown, both sides check and stay.
pub fn checked_down(take history: History) -> History {
  while latest(history).phase != :showdown {
    wager(edit history, [0; 3], [0; 3])
    slide(edit history, none, none)
  }

  history
}

// Each side folds or slides at some point, and you win 11 chips.
pub fn eventful_hand() -> History {
  var history = locked_in("Ah Kh -- 9h 4h  Qs Qd 7c 7d 3s  8c 8s Jd 5c 2h", dex_sample)
  wager(edit history, [0, 2, 0], [2, 0, 2], calls: [true, true, false])
  slide(edit history, none, none)
  wager(edit history, [0; 3], [0; 3])
  slide(edit history, none, 14)
  wager(edit history, [0; 3], [6, 3, 0])
  slide(edit history, 14, none)
  wager(edit history, [8, 0, 0], [4, 8, 0], calls: [false; 3])
  slide(edit history, none, none)
  history
}

// You split your cards badly, and fold every row at the first wager.
pub fn folded_hand(your_chips: Chips = 100) -> History {
  hand = hand_of("Qs Qd 7c 7d 3s  8c 8s Jd 5c --  Ah Kh 2h 9h 4h", dex_sample, your_chips)
  var history: History = [checked_to(1, hand)]
  wager(edit history, [0; 3], [2; 3], calls: [false; 3])
  history
}

// You both bet on a top row that's tied, and then you break up your queens.
pub fn tied_hand(rivals_last_card: Str = "5c") -> History {
  var history = locked_in(
    "Ks Kd 9c 5h 2s  Qh Qc 8d 4s 3h  Js 7d 6c 4d --",
    "Kh Kc 9d 5s 2d  Th Tc 8s 7c 3d  Jh 7h 6s {rivals_last_card} --",
  )
  wager(edit history, [2, 0, 0], [2, 0, 0])
  slide(edit history, 6, none)
  checked_down(history)
}

// The pots grow as large as they can, both sides slide in secret, and the last wager has every
// mark.
pub fn crowded_hand() -> History {
  var history = locked_in(
    "Qs Qd 7c 7d 3s  8c 8s Jd 5c 2h  Ah Kh 9h 4h --",
    "5d 6s 7s 8d 9c  Tc Ts 4c Kd --  Js 3c 6d Ac Td",
  )
  for round in 1..=3 {
    wager(edit history, [2 * round; 3], [2 * round; 3])
    if round == 2 { slide(edit history, 9, 14) } else { slide(edit history, none, none) }
  }

  wager(edit history, [8, 4, 4], [4, 8, 8], rival_calls: [false; 3])
  slide(edit history, none, none)
  history
}
