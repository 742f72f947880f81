// Deals for tests to share. "--" is the gap.
import ./cards { parse_card }
import ./hand { Hand, Phase }
import ./layout { Layout, Slots }
import ./pots { Bets, Chips, Pots }

// A full house, a four-flush, and a pair that's one card short.
pub const your_sample = "Ks Kh Kd 4c 4s  Ah Jh 8h 3h 9c  9s 9d -- 2c 6h"

// A flush, a straight, and a pair that's one card short.
pub const rival_sample = "Ad Qd 8d 5d 2d  6c 7s 8c 9h Ts  Qs -- Qc 3s 7d"

// A four-flush that one swap fills, two pair, and a pair that's one card short.
pub const near_flush = "Ah Kh 3s 9h 4h  Qs Qd 7c 7d 2h  8c 8s Jd 5c --"

// Three weak rows, with none of those cards.
pub const weak_rows = "5d 6s 2s 8d Kc  Tc 2c 4c -- Kd  Js 3c 6d Ac Td"

pub fn slots_of(text: Str) -> Slots {
  var slots: Slots = [none; 15]
  for slot, word in text.words().list() { slots[slot] = parse_card(word) }
  slots
}

pub fn layout_of(text: Str) -> Layout {
  Layout.of(slots_of(text)) else panic("that isn't a layout")
}

pub fn hand_of(
  yours: Str = your_sample,
  rivals: Str = rival_sample,
  your_chips: Chips = 100,
) -> Hand {
  Hand(layout_of(yours), layout_of(rivals), Pots(your_chips))
}

// The top row is tied, the middle is yours and the bottom is the rival's.
pub fn close_hand(your_chips: Chips = 100) -> Hand {
  hand_of(
    "Ks Kd 9c 5h 2s  Qh Qc 8d 4s 3h  Js 7d 6c 4d --",
    "Kh Kc 9d 5s 2d  Th Tc 8s 7c 3d  Jh 7h 6s 5c --",
    your_chips,
  )
}

// Both sides check and leave their gaps alone, until this many columns are exposed.
pub fn checked_to(columns: Int, take hand: Hand) -> Hand {
  hand.lock_in()
  for _ in 1..columns {
    hand.bet([0; 3], [0; 3])
    hand.slide(none, none)
  }

  hand
}

// The same, and then both check at that column's wager too.
pub fn checked_to_slide(columns: Int, take start: Hand) -> Hand {
  var hand = checked_to(columns, start)
  hand.bet([0; 3], [0; 3])
  hand
}

// The rival folds every row at the first wager, which leaves it too few chips to ante.
pub fn match_won_by_folds() -> Hand { short_rival_folds(1, [0; 3]) }

// If you stay at this last slide, the showdown leaves the rival too few chips to ante.
pub fn one_slide_from_winning() -> Hand { short_rival_folds(4, [1, 0, 0]) }

// The rival began the hand with 13 chips. You bet 1 on each row, and it folds where it bet less.
fn short_rival_folds(columns: Int, rival_bets: Bets) -> Hand {
  var hand = checked_to(columns, hand_of(your_chips: 187))
  hand.bet([1; 3], rival_bets)
  hand.answer(:rival, [false; 3])
  hand
}

pub fn hand_in(phase: Phase) -> Hand {
  if phase == :arranging { return hand_of() }
  if phase == :sliding { return checked_to_slide(2, hand_of()) }
  var hand = checked_to(if phase == :showdown { 5 } else { 2 }, hand_of())
  if phase == :answering { hand.bet([0; 3], [2; 3]) }
  hand
}
