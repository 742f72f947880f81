import random
import ../rules/cards { deck, parse_cards }
import ../rules/layout { Layout }
import ../rules/samples { slots_of }

test "three made hands are found in a jumble, and laid out to be read" {
  cards = parse_cards("4c Ah 9s Ks 3h 7d Jh 4s 9d Kd 8h 7c Kc 6h")
  expect tidy_slots(cards) == slots_of("Ks Kd Kc 4c 4s  Ah Jh 8h 6h 3h  9s 9d 7d 7c --")
}

test "a low ace goes at the end of its run" {
  cards = parse_cards("Ah 2h 3h 4h 5h Ks Kd Kc Qs Qd 9s 9d 9c 9h")
  expect tidy_slots(cards) == slots_of("5h 4h 3h 2h Ah  9s 9d 9c 9h --  Ks Kd Kc Qs Qd")
}

test "a disguised layout has every card once, and its gap can be in any column" {
  var rng = random.new(1), gap_columns = Set<Int>()
  for _ in 0..25 {
    cards = rng.sample(deck, 14)
    layout = Layout.of(disguised_slots(cards, edit rng)) else panic("it isn't a layout")
    expect cards.all(card => layout.slots.has(card))
    gap_columns.add(layout.gap % 5)
  }

  expect gap_columns.size == 5
}
