// The deal, in which neither side's cards have any say in what the other gets, or lays out.
import random
import ./rival/splitting { disguised_slots }
import ./rules/cards { Card, deck }
import ./rules/hand { Hand }
import ./rules/layout { Layout, in_reading_order }
import ./rules/pots { Chips, Pots }

// The rival's choices are seeded by `whim` alone, since your cards can be worked out from
// `shuffle`.
pub data Seeds { shuffle: Int, whim: Int }

// You have the first fourteen cards of the shuffle, and the rival has laid out the next fourteen.
pub spec fn is_dealt(hand: Hand, seeds: Seeds) -> Bool {
  cards = shuffled(seeds.shuffle)
  cards.size == 28
    and (every i in 0..14 { hand.layout(:you).slots[i] == cards[i] })
    and hand.layout(:rival) == rival_layout(cards[14..], seeds.whim)
}

pub fn deal(your_chips: Chips, seeds: Seeds) -> Hand {
  claim result.pots.your_start == your_chips and is_dealt(result, seeds)

  cards = shuffled(seeds.shuffle)
  Hand(as_dealt(cards[..14]), rival_layout(cards[14..], seeds.whim), Pots(your_chips))
}

fn shuffled(seed: Int) -> List<Card> {
  // The cards are one draw from the whole deck, as it came.
  claim random.Rng.sample.calls.size == 1 and random.Rng.sample<Card>(_, deck, 28) returned result

  var rng = random.new(seed)
  rng.sample(deck, 28)
}

fn as_dealt(cards: [Card]) -> Layout {
  require cards.size == 14
  claim result.exposed == 0 and every i in 0..14 { result.slots[i] == cards[i] }

  Layout.of(in_reading_order(cards)) else panic("a card was dealt twice")
}

// The rival arranges its cards as you do, so it keeps them whatever split it asks for.
fn rival_layout(cards: [Card], whim: Int) -> Layout {
  require cards.size == 14
  claim result.exposed == 0 and every card in cards { result.slots.has(card) }

  var layout = as_dealt(cards), rng = random.new(whim)
  layout.arrange(disguised_slots(cards, edit rng))
  layout
}
