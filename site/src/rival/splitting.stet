// Divides fourteen cards into the three rows that should win the most between them.
import random { Rng }
import ../rules/cards { Card }
import ../rules/layout { Slots, row_of, slot_at }
import ../rules/ranking { Strength, strength_of }
import ./odds { blind_chance }

// A group of the fourteen cards has one bit for each card that's in it.
const every_card = (1 << 14) - 1

// Tries every way to make rows of five, five and four. The strongest row comes first.
pub fn best_split(cards: [Card]) -> List<List<Card>> {
  require cards.size == 14

  groups = List.filled_by(every_card + 1, group => Int(group))
  fives = groups.filter(group => size_of(group) == 5)
  worth = groups.map(group => if size_of(group) is 4 | 5 {
    blind_chance(strength_of(members(group, cards)))
  } else {
    0.0
  })

  var best = [0, 0, 0], best_worth = -1.0
  for i, first in fives {
    for second in fives[..i] {
      if (first & second) != 0 { continue }
      short = every_card - first - second
      total = worth_together(worth[first], worth[second], worth[short])
      if total > best_worth { (best, best_worth) = ([first, second, short], total) }
    }
  }

  best.map(group => members(group, cards)).sorted_by(row => -strength_of(row).score())
}

// The strongest row will play for the largest pot, and the weakest for the smallest.
fn worth_together(a: F64, b: F64, c: F64) -> F64 {
  a + b + c + 0.4 * max(a, max(b, c)) - 0.3 * min(a, min(b, c))
}

fn size_of(group: Int) -> Int { u16(group).count_ones() }

fn members(group: Int, cards: [Card]) -> List<Card> {
  var found = List<Card>()
  for i, card in cards {
    if ((group >> i) & 1) == 1 { found.push(card) }
  }

  found
}

// The best split, laid out to be easy to read: each row's telling cards first, and the gap last.
pub fn tidy_slots(cards: [Card]) -> Slots {
  var slots: Slots = [none; 15]
  for row, row_cards in best_split(cards) {
    strength = strength_of(row_cards)
    for column, card in row_cards.sorted_by(card => importance(card, strength)) {
      slots[row * 5 + column] = card
    }
  }

  slots
}

fn importance(card: Card, strength: Strength) -> Int {
  strength.ranks.find(card.rank)
    else strength.ranks.find(1)
    else panic("only a low ace changes rank")
}

// The best split, laid out to be hard to read: the columns are shuffled, and sometimes the rows.
pub fn disguised_slots(cards: [Card], edit rng: Rng) -> Slots {
  var rows = best_split(cards)
  if rng.chance(0.5) { rng.shuffle(edit rows) }

  var slots: Slots = [none; 15]
  for row, row_cards in rows {
    for column, card in row_cards { slots[row * 5 + column] = card }
    rng.shuffle(edit slots[row * 5..row * 5 + 5])
  }

  if rng.chance(0.5) { plant_decoy(edit slots, edit rng) }
  slots
}

// Makes a full row look short, by parking one of its early cards in the short row's last column.
fn plant_decoy(edit slots: Slots, edit rng: Rng) {
  gap = slots.find(none) else panic("one row is short")
  parking = slot_at(row_of(gap), 4)
  slots.swap(gap, parking)
  full_row = (row_of(gap) + rng.between(1, 2)) % 3
  slots.swap(parking, slot_at(full_row, rng.below(3)))
}
