import ./rules/samples { checked_to, hand_of }
import ./rules/showdown { Outcome }

// The sample hand breaks even, and so did the four before it.
fn last_hand(columns: Int) -> Game {
  even = [Outcome { winner: none, is_by_fold: false, stake: 2 }; 3]
  hand = checked_to(columns, hand_of())
  json.decode<Game>(json.fill(`{"rival": "dex", "hand": ?, "earlier_hands": ?}`, hand, [even; 4]))
}

test "a match that ends level is a draw, and is counted once" {
  var career = Career {}
  career.keep(last_hand(4))
  expect career.record(:dex).summary() == "Not played yet"
  career.keep(last_hand(5))
  career.keep(last_hand(5))
  career.leave()
  expect career.record(:dex).summary() == "Won 0, lost 0, drawn 1"
}
