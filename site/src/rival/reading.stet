// Guesses at a row of the other side's, from the cards that are exposed in it and those that could
// still be there.
import ../rules/cards { Card, deck }
import ../rules/layout { Row }
import ../rules/ranking { Strength, strength_of }
import ../rules/sight { Sight, cards_among }
import ./odds { blind_chance, likelihood }

data Guess { score: Int, weight: F64 }

// The hands that the row could be. There are none if too little of it is showing to tell.
pub type Reading { guesses: List<Guess> = [] }

pub fn read_row(sight: Sight, row: Row) -> Reading {
  var known = cards_among(sight.opposite_row(row))
  var reading = Reading {}
  if known.size < 2 { return reading }

  unseen =
    deck.filter(card => not sight.own.slots.has(card) and not sight.opposite.has(:card(card)))
  short = chance_of_ending_short(sight, row)
  reading.add_completions(edit known, unseen, 4, short)
  reading.add_completions(edit known, unseen, 5, 1.0 - short)
  reading
}

// A gap that has been seen may stay where it is, or may be a decoy.
fn chance_of_ending_short(sight: Sight, row: Row) -> F64 {
  if sight.opposite_row(row).has(:gap) { return 0.6 }
  if sight.opposite.has(:gap) { 0.2 } else { 1.0 / 3.0 }
}

// Adds every hand of `size` cards that starts with `known` and takes the rest from `unseen`.
fn Reading.add_completions(
  edit self,
  edit known: List<Card>,
  unseen: [Card],
  size: Int,
  chance: F64,
) {
  if known.size >= size {
    strength = strength_of(known)
    weight = chance * likelihood(strength.category, known.size == 4)
    @guesses.push(Guess { score: strength.score(), weight })
    return
  }

  for i, card in unseen {
    known.push(card)
    @add_completions(edit known, unseen[i + 1..], size, chance)
    _ = known.pop()
  }
}

// The chance that a row of this strength beats the one that was read. A tie counts as half.
pub fn Reading.chance_for(self, strength: Strength) -> F64 {
  if @guesses.is_empty() { return blind_chance(strength) }

  score = strength.score()
  var beaten = 0.0, total = 0.0
  for guess in @guesses {
    total += guess.weight
    if guess.score < score { beaten += guess.weight }
    if guess.score == score { beaten += guess.weight / 2.0 }
  }

  beaten / total
}
