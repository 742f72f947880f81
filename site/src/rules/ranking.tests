import random
import ./cards { deck, parse_cards }

fn judge(words: Str) -> Strength { strength_of(parse_cards(words)) }

test "each published example is of its category" {
  for category in Category.all { expect judge(category.example).category == category }
}

test "each of these rows beats the one before it" {
  ladder = [
    "7s 5h 3c 2d", "As Kh Qc 9d", "As Kh Qc 9d 2s", "2s 2h 5c 7d", "As Ah Kc Qd", "As Ah Kc Qd 2s",
    "As 2h 3c 4d", "As 2h 3c 4d Ks", "As 2h 3c 4d Ah", "2s 3h 4c 5d", "As Kh Qc Jd Ah",
    "2s 3s 4s 5s", "7s 5s 3s 2s Ah", "8s 4s 3s 2s", "As Ks Qs Js Ah",
    "2s 2h 3c 3d", "2s 2h 3c 3d 4s", "Ks Kh Qc Qd As", "As Ah 2c 2d",
    "2s 2h 2c 3d", "As Ah Ac Kd Qs", "As 2h 3c 4d 5s", "2h 3c 4d 5s 6s", "As Ks Qs Js Th",
    "7s 5s 4s 3s 2s", "As Ks Qs Js 9s", "2s 2h 2c Ad As", "3s 3h 3c 2d 2s",
    "2s 2h 2c 2d", "As Ah Ac Ad Ks", "As 2s 3s 4s 5s", "As Ks Qs Js Ts",
  ]
  for i in 1..ladder.size {
    expect judge(ladder[i - 1]).score() < judge(ladder[i]).score()
  }
}

test "suits never break a tie" {
  expect judge("Ks 9s 6s 2s").score() == judge("2d 6d 9d Kd").score()
}

test "hands have the names that players use" {
  expect judge("").name() == "No cards"
  expect judge("4s Kd").name() == "High card, king"
  expect judge("As 6d 6c 2h").name() == "Pair of sixes"
  expect judge("As 2d 3c 4h Ks").name() == "Four-straight, four high"
  expect judge("As 2d 9d 4d 7d").name() == "Four-flush, nine high"
  expect judge("As 5d 5c Jh Js").name() == "Two pair, jacks and fives"
  expect judge("As 5d 5c 5h").name() == "Three fives"
  expect judge("As 5d 5c 5h Ad").name() == "Full house, fives over aces"
  expect judge("As 5d 5c 5h 5s").name() == "Four fives"
}

// There are 11 runs of four ranks, counting the ace at both ends.
test "the 270,725 four-card hands fall into the categories as counting says they must" {
  var counts = [0; 11]
  for a in 0..52 {
    for b in 0..a {
      for c in 0..b {
        for d in 0..c {
          counts[Int(strength_of([deck[a], deck[b], deck[c], deck[d]]).category)] += 1
        }
      }
    }
  }

  expect counts
    == [(715 - 11) * 252, 13 * 6 * 66 * 16, 11 * 252, 4 * 715, 78 * 36, 13 * 4 * 48, 0, 0, 0, 13, 0]
}

test "the ranking agrees with trying the cards in every order" (seed: u32) {
  var rng = random.new(seed)
  cards = likely_hand(edit rng)
  for size in 4..=5 {
    expect reading_of(cards[..size]) == best_reading([], cards[..size])
  }
}

test "ties are broken as the model says for every choice of ranks, suited or not" {
  set_time_limit(180s)
  (size, choices) = each((4, 1820), (5, 6175))
  hands = unsuited_hands(size)
  expect hands.size == choices
  for hand in hands {
    for cards in [hand] + suited_forms(hand) { expect reading_of(cards) == best_reading([], cards) }
  }
}

// One hand for each choice of ranks. The suits go round, so no four cards share one.
fn unsuited_hands(size: Int) -> List<List<Card>> {
  if size == 0 { return [[]] }
  unsuited_hands(size - 1).flat_map(hand => {
    next = deck.filter(card => Int(card.suit) == size % 4 and not hand.has(card))
    next.filter(card => hand.all(held => held.rank <= card.rank)).map(card => hand + [card])
  })
}

// The same ranks in spades, with each card in turn as a heart, and with none.
fn suited_forms(hand: [Card]) -> List<List<Card>> {
  forms = List.filled_by(hand.size + 1, heart => {
    List.filled_by(hand.size, i => Card {
      ..hand[i],
      suit: if i == heart { :hearts } else { :spades },
    })
  })

  forms.filter(cards => Set.of(cards).size == cards.size)
}

fn reading_of(cards: [Card]) -> (Int, List<Int>) {
  strength = strength_of(cards)
  (Int(strength.category), strength.ranks.map(rank => Int(rank)))
}

test "a fifth card always makes a row stronger, so the gap is always a weakness" (seed: u32) {
  var rng = random.new(seed)
  for _ in 0..20 {
    cards = likely_hand(edit rng)
    expect strength_of(cards[..4]).score() < strength_of(cards).score()
  }
}

// Draws from a few neighboring ranks and a few suits, so that every category comes up often.
fn likely_hand(edit rng: random.Rng) -> List<Card> {
  (offset, ranks, suits) = (rng.below(13), rng.between(5, 9), rng.between(1, 4))
  rng.sample(deck.filter(card => (card.rank + offset) % 13 < ranks and Int(card.suit) < suits), 5)
}

// This is the slow model. It reads the cards from left to right in every order, and keeps the best.
fn best_reading(placed: [Card], left: [Card]) -> (Int, List<Int>) {
  if left.is_empty() { return read_in_order(placed) }
  readings = left.map(card => best_reading(placed + [card], left.filter(other => other != card)))
  readings.max() else panic("a card was left")
}

fn read_in_order(cards: [Card]) -> (Int, List<Int>) {
  var ranks = List.filled_by(5, i => if cards.get(i) is some(card) { Int(card.rank) } else { 0 })
  (a, b, c, d, e) = (ranks[0], ranks[1], ranks[2], ranks[3], ranks[4])
  suited = cards.find_where(card => card.suit != cards[0].suit) else cards.size
  runs_four = a == b + 1 and b == c + 1 and (c == d + 1 or (c, d) == (2, 14))
  runs_five = runs_four and d != 14 and (d == e + 1 or (d, e) == (2, 14))
  fits = [
    true,
    a == b,
    runs_four,
    suited == 4,
    a == b and c == d,
    a == b and b == c,
    runs_five,
    suited == 5,
    a == b and b == c and d == e,
    a == b and b == c and c == d,
    runs_five and suited == 5,
  ]
  category = fits.find_last(true) else 0
  if category == 2 and d == 14 { ranks[3] = 1 }
  if runs_five and e == 14 { ranks[4] = 1 }
  (category, ranks)
}
