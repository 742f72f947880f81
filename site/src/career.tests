import ./rules/samples { checked_to_slide, hand_of }
import ./rules/showdown { Outcome }

const seeds = Seeds { shuffle: 0, whim: 0 }

// The sample hand breaks even, and so did the four before it.
fn at_last_slide() -> Game {
  even = [Outcome { winner: none, is_by_fold: false, stake: 2 }; 3]
  hand = checked_to_slide(4, hand_of())
  json.decode<Game>(json.fill(`{"rival": "dex", "hand": ?, "earlier_hands": ?}`, hand, [even; 4]))
}

test "a match that ends level is a draw, and is counted once" {
  var career = Career { game: at_last_slide() }
  expect career.make(:start(:odile), seeds) fails Refusal.out_of_turn
  expect career.record(:dex).summary() == "Not played yet"
  career.make(:step(:slide(none)), seeds)
  expect career.make(:step(:slide(none)), seeds) fails Refusal.out_of_turn
  career.make(:leave, seeds)
  expect career.record(:dex).summary() == "Won 0, lost 0, drawn 1"
}
