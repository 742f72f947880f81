// What a row scores, and what it nets. A look back's claims use this, and its code doesn't.
import ../rules/cards { Card }
import ../rules/layout { Row }
import ../rules/ranking { row_has_a_strength, strength_of }

// The better row wins the stake, the worse loses it, and a tie does neither.
pub spec fn row_net(row: Row, stake: Int, yours: [Card?], rivals: [Card?]) -> Int {
  require yours.size == 15 and rivals.size == 15

  lead = score_in(yours, row) - score_in(rivals, row)
  if lead > 0 { stake } else if lead < 0 { -stake } else { 0 }
}

pub spec fn score_in(slots: [Card?], row: Row) -> Int {
  require slots.size == 15

  cards = slots[5 * row..5 * row + 5].filter_map(content => content)
  proof row_has_a_strength(cards)  // Without this, the proof takes a minute.
  strength_of(cards).score()
}
