import ./cards { parse_cards }
import ./samples { checked_to, checked_to_slide, hand_of, slots_of, your_sample }
import ./sight { cards_among }

fn gains(hand: Hand) -> List<Int>? { (try hand.outcomes()).map(outcome => outcome.gain()) }

test "a hand has four wagers at rising limits, and then the rows are compared" {
  var hand = checked_to(1, hand_of())
  for limit in [2, 4, 6, 8] {
    expect hand.bet_limit() == limit and gains(hand) is none
    expect hand.bet([0, limit + 1, 0], [0; 3]) fails Refusal.over_the_limit
    expect hand.bet([0; 3], [0, 0, limit + 1]) fails Refusal.over_the_limit
    hand.bet([limit, 0, 0], [limit, 0, 0])
    hand.slide(none, none)
  }

  expect gains(hand) == [25, -3, -2]
}

test "a slide can turn a row that was lost" {
  var hand = checked_to_slide(4, hand_of())
  expect hand.slide(0, none) fails Refusal.cannot_slide
  expect hand.slide(9, 3) fails Refusal.cannot_slide
  hand.slide(9, none)
  expect gains(hand) == [5, -3, 2]
}

test "a folded row is lost whatever its cards, and folding the last one ends the hand" {
  var hand = checked_to(1, hand_of())
  hand.bet([1, 2, 0], [2, 0, 2])
  hand.answer(:rival, [false; 3])
  expect hand.phase == :answering
  hand.answer(:you, [false; 3])
  expect gains(hand) == [-6, 3, -2]
}

test "equal rows split their pot" {
  hand = checked_to(5, hand_of(rivals: "2s 3s 5s 6s 7s  Ad Jd 8d 3d 9h  Qs -- Qc 5h 7d"))
  expect gains(hand) == [5, 0, -2]
}

test "each step is refused out of turn" {
  var hand = hand_of()
  expect hand.bet([0; 3], [0; 3]) fails Refusal.out_of_turn
  hand.lock_in()
  expect hand.lock_in() fails Refusal.out_of_turn
  expect hand.arrange(slots_of(your_sample)) fails Refusal.out_of_turn
  expect hand.answer(:you, [true; 3]) fails Refusal.out_of_turn
  expect hand.slide(9, none) fails Refusal.out_of_turn
}

test "a side sees the exposed columns, and the gap only when its column turns" {
  early = checked_to(1, hand_of()).sight(:you)
  expect cards_among(early.opposite) == parse_cards("Ad 6c Qs") and not early.opposite.has(:gap)
  expect early.own.slots == slots_of(your_sample)
  expect checked_to(2, hand_of()).sight(:you).opposite.find(:gap) == 11
}
