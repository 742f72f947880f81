// The ways to lay out all of your cards at one stroke.
import ./rival/splitting { tidy_slots }
import ./rules/cards { Card }
import ./rules/layout { Slots, in_reading_order }

pub table Order | label: Str {
  by_rank       | "By rank"
  by_suit       | "By suit"
  suggested     | "Suggest"
}

pub fn Order.slots(self, cards: [Card]) -> Slots {
  by_rank = cards.sorted_by(card => (-card.rank, Int(card.suit)))
  match self {
    :by_rank => in_reading_order(by_rank)
    :by_suit => in_reading_order(by_rank.sorted_by(card => Int(card.suit)))
    :suggested => tidy_slots(by_rank)
  }
}
