// All that one side may know about a hand. The rival decides from its sight, and the page is drawn
// from yours.
import ./cards { Card }
import ./layout { Layout, Row, Slot, row_of }
import ./pots { Chips, Pots }

// A slot as the other side sees it. A hidden gap looks just like a hidden card.
pub type Face = hidden | gap | card(Card)

pub data Sight { own: Layout, opposite: List<Face>, pots: Pots, bet_limit: Chips }

pub fn faces_of(layout: Layout) -> List<Face> {
  claim result.size == 15
  claim every slot in 0..15 { (result[slot] == :hidden) == (slot % 5 >= layout.exposed) }
  claim every slot in 0..15 {
    match result[slot] {
      :hidden => true
      :gap => slot == layout.gap
      :card(card) => layout.slots[slot] == card
    }
  }

  List.filled_by(15, slot => face_at(layout, slot))
}

fn face_at(layout: Layout, slot: Slot) -> Face {
  if not layout.is_exposed(slot) { return :hidden }
  if layout.slots[slot] is some(card) { :card(card) } else { :gap }
}

pub fn cards_among(faces: [Face]) -> List<Card> {
  faces.filter_map(face => if face is :card(card) { some(card) } else { none })
}

pub fn Sight.opposite_row(self, row: Row) -> [Face] { @opposite[row * 5..row * 5 + 5] }

// The card that the other side has slid into a gap that was showing earlier, and that gap's row.
pub fn Sight.card_in_gap_of(self, earlier: Sight) -> (Card, Row)? {
  gap = try earlier.opposite.find(:gap)
  if @opposite[gap] is :card(card) { (card, row_of(gap)) } else { none }
}
