// One player's fourteen cards, in three rows of five slots.
import json { Json }
import ./cards { Card }
import ./ranking { Strength, strength_of }

pub type Row = Int where 0 <= it < 3
pub type Column = Int where 0 <= it < 5

pub const row_names = ["Top", "Middle", "Bottom"]

// Slots are numbered in reading order.
pub type Slot = Int where 0 <= it < 15

pub fn slot_at(row: Row, column: Column) -> Slot { row * 5 + column }
pub fn row_of(slot: Slot) -> Row { slot / 5 }
pub fn column_of(slot: Slot) -> Column { slot % 5 }

// What's in each slot, where none is the gap.
pub type Slots = [Card?; 15]

// Fills the slots from the top left, which leaves the gap at the bottom right.
pub fn in_reading_order(cards: [Card]) -> Slots {
  claim every slot, card in cards { result[slot] == card }

  var slots: Slots = [none; 15]
  for slot, card in cards { slots[slot] = card }
  slots
}

pub fn cards_in_row(slots: Slots, row: Row) -> List<Card> {
  slots[row * 5..row * 5 + 5].filter_map(content => content)
}

pub fn row_strength(slots: Slots, row: Row) -> Strength { strength_of(cards_in_row(slots, row)) }

// How many columns are face up, counting from the left.
pub type Exposed = Int where 0 <= it <= 5

pub type Layout { pub readonly slots: Slots, pub readonly gap: Slot, pub readonly exposed: Exposed }
  // There's exactly one gap, so the other fourteen slots have cards.
  claim every slot in 0..15 { (@slots[slot] is none) == (slot == @gap) }
  // No card is there twice.
  claim every a in 0..15 {
    every b in 0..15 { a == b or @slots[a] != @slots[b] }
  }

pub Layout is Json

// Lays the cards face down. Returns none unless they're fourteen different cards and a gap.
pub fn Layout.of(slots: Slots) -> Layout? {
  claim if result is some(layout) { layout.slots == slots and layout.exposed == 0 }

  gap = try slots.find(none)
  for a in 0..15 {
    for b in 0..a {
      if slots[a] == slots[b] { return none }
    }
  }

  Layout { slots, gap, exposed: 0 }
}

pub proof fn has_fourteen_cards(layout: Layout) {
  claim layout.slots.count(content => content is not none) == 14
}

pub fn Layout.cards(self) -> List<Card> { @slots.filter_map(content => content) }

pub fn Layout.is_exposed(self, slot: Slot) -> Bool { column_of(slot) < @exposed }

pub fn Layout.strength(self, row: Row) -> Strength { row_strength(@slots, row) }

// Whether a layout can come after an earlier one: it has every card that the earlier one had, and
// those that were exposed are still exposed, in the same slots.
pub spec fn follows(later: Layout, earlier: Layout) -> Bool {
  later.exposed >= earlier.exposed
    and (every slot in 0..15 { later.slots.has(earlier.slots[slot]) })
    and (every slot in 0..15 { earlier.slots.has(later.slots[slot]) })
    and every slot in 0..15 {
      if slot % 5 < earlier.exposed and earlier.slots[slot] is not none {
        later.slots[slot] == earlier.slots[slot]
      }
    }
}

// Staying is always allowed, and so is sliding a card that's face down.
pub spec fn is_legal_slide(layout: Layout, slide: Slot?) -> Bool {
  if slide is some(from) {
    layout.slots[from] is not none and from % 5 >= layout.exposed
  } else {
    true
  }
}

// The chosen card, if there is one, was hidden and has gone into the gap. No other card has moved.
pub spec fn has_slid(later: Layout, earlier: Layout, slide: Slot?) -> Bool {
  from = slide else return later.slots == earlier.slots
  is_legal_slide(earlier, slide) and later.slots == earlier.slots.swapped(from, earlier.gap)
}

// A slide leaves the gap where its card was.
pub spec fn slide_between(later: Layout, earlier: Layout) -> Slot? {
  if later.gap == earlier.gap { none } else { later.gap }
}

// Cards can be swapped freely, but only until the first column is exposed.
pub fn Layout.swap(edit self, a: Slot, b: Slot) {
  claim follows(self, old self) and @exposed == old @exposed
  claim if @exposed == 0 { @slots == (old @slots).swapped(a, b) } else { self == old self }

  if @exposed == 0 { @exchange(a, b) }
}

pub spec fn is_reordering(wanted: Slots, held: Slots) -> Bool {
  every a in 0..15 {
    held.has(wanted[a]) and every b in 0..a { wanted[a] != wanted[b] }
  }
}

// Swaps cards until they lie as in `wanted`. Whatever that asks for, no card can be gained or lost.
pub fn Layout.arrange(edit self, wanted: Slots) {
  claim follows(self, old self) and @exposed == old @exposed
  claim if @exposed == 0 and is_reordering(wanted, old @slots) { @slots == wanted }

  for slot in 0..15 {
    invariant if @exposed == 0 and is_reordering(wanted, old @slots) {
      every done in 0..slot { @slots[done] == wanted[done] }
    }

    if @slots.find(wanted[slot]) is some(found) { @swap(slot, found) }
  }
}

pub fn Layout.can_slide(self, from: Slot) -> Bool { from != @gap and not @is_exposed(from) }

// Slides a hidden card into the gap. If the gap's column is exposed, the card lands face up.
pub fn Layout.slide(edit self, from: Slot) {
  claim follows(self, old self) and @exposed == old @exposed
  claim if old @can_slide(from) {
    @gap == from and @slots == (old @slots).swapped(from, old @gap)
  } else {
    self == old self
  }

  if @can_slide(from) { @exchange(from, @gap) }
}

pub fn Layout.expose(edit self, columns: Exposed) {
  claim follows(self, old self)

  @exposed = max(@exposed, columns)
}

fn Layout.exchange(edit self, a: Slot, b: Slot) {
  @slots.swap(a, b)
  if @gap == a { @gap = b } else if @gap == b { @gap = a }
}
