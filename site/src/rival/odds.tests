import ../rules/cards { Card, deck }
import ../rules/ranking { strength_of }

// From two pair up, these are poker's well-known counts, so this checks the ranking too.
test "the counts of hands are those that the ranking gives, for every hand that there is" {
  set_time_limit(180s)
  (size, expected) = each((4, four_card_hands), (5, five_card_hands))
  var counts = [0; 11], held = List<Card>()
  count_hands(edit counts, edit held, deck, size)
  expect counts == expected
}

fn count_hands(edit counts: [Int; 11], edit held: List<Card>, left: [Card], size: Int) {
  if held.size == size {
    counts[Int(strength_of(held).category)] += 1
    return
  }

  for i, card in left {
    held.push(card)
    count_hands(edit counts, edit held, left[i + 1..], size)
    _ = held.pop()
  }
}
