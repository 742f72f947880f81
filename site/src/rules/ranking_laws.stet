// What the page publishes about the ranking, stated as claims.
part of ranking

// A higher line wins, whatever the ranks. Within a line, the first rank that differs decides.
pub proof fn higher_line_wins(a: Strength, b: Strength) {
  claim if Int(a.category) > Int(b.category) { a.score() > b.score() }
  claim if a.category == b.category { (a.score() > b.score()) == has_higher_ranks(a, b) }
  claim (a.score() == b.score()) == (a == b)
}

// A row is put on the best line that its cards make.
pub proof fn row_gets_its_best_line(cards: [Card], category: Category) {
  require could_be_dealt(cards)
  claim if category == strength_of(cards).category { makes(cards, category) }
  claim if Int(category) > Int(strength_of(cards).category) { not makes(cards, category) }

  ranks = ranks_of(cards)
  ranks_are_a_row(cards)
  sets_are_counted(ranks)
  prove has_suit(cards, 4) == (long_suit(cards) is not none)
  prove has_suit(cards, 5) == (long_suit(cards) is some(suit) and suit_size(cards, suit) == 5)
  prove is_best_by_ranks(by_ranks(ranks), ranks)
}

// The ranks that break a tie are the row's own, in the published order, and then 0 for a gap.
pub proof fn ties_are_broken_as_published(cards: [Card]) {
  require could_be_dealt(cards)

  spec strength = strength_of(cards)
  claim lists_each_rank(strength, ranks_of(cards))
  claim is_in_published_order(strength, cards)

  ranks = ranks_of(cards)
  ranks_are_a_row(cards)
  plain = by_ranks(ranks)
  plain_ties_are_in_order(cards, ranks, plain)
  if long_suit(cards) is some(suit) and Int(plain.category) < Int(strength.category) {
    // A straight flush keeps its straight's ranks.
    if plain.category != :straight { suited_ties_are_in_order(cards, suit, strength) }
  } else {
    prove strength == plain
  }
}

// Whatever card fills a row's gap, the row gets stronger.
pub proof fn gap_is_below_any_card(four: [Card], five: [Card], fifth: Card) {
  require four.size == 4 and five == four + [fifth] and could_be_dealt(five)
  claim strength_of(four).score() < strength_of(five).score()

  (before, after) = (strength_of(four), strength_of(five))
  (short, full) = (ranks_of(four), ranks_of(five))
  rank_is_inserted(four, five, fifth)
  fifth_rank_helps(short, full, fifth.rank, by_ranks(short), by_ranks(full))
  prove after == by_ranks(full) or Int(after.category) > Int(by_ranks(full).category)
  if long_suit(four) is some(suit) and before != by_ranks(short) {
    prove suit_size(five, suit) == 4 + one_if(fifth.suit == suit)
    prove long_suit(five) == suit and before.category == :four_flush
    if fifth.suit != suit { fifth_is_left_over(four, five, fifth, suit) }
  }

  prove is_stronger(after, before)
  higher_line_wins(after, before)
}

// Any row can be ranked, so a proof may speak of one that the code never ranked.
pub proof fn row_has_a_strength(cards: [Card]) {
  require cards.size <= 5
  claim strength_of(cards) returns _
}

// A row is as strong in one order as in any other.
pub proof fn order_is_ignored(a: [Card], b: [Card]) {
  require a.size <= 5 and is_permutation(a, b)
  claim strength_of(a) == strength_of(b)

  // The ranking reads the sorted ranks, and then the long suit, and neither depends on the order.
  ranks_ignore_order(a, b)
  prove every suit: Suit { suit_size(a, suit) == suit_size(b, suit) }
  prove long_suit(a) == long_suit(b)

  if long_suit(a) is some(suit) {
    ranks_ignore_order(a.filter(card => card.suit == suit), b.filter(card => card.suit == suit))
    ranks_ignore_order(a.filter(card => card.suit != suit), b.filter(card => card.suit != suit))
  }
}

spec fn has_higher_ranks(a: Strength, b: Strength) -> Bool {
  (x, y) = (a.ranks, b.ranks)
  (x[0], x[1], x[2], x[3], x[4]) > (y[0], y[1], y[2], y[3], y[4])
}

spec fn lists_each_rank(strength: Strength, ranks: [Tiebreak]) -> Bool {
  (ranks.size == 5 or strength.ranks[4] == 0) and every rank in 2..=ace {
    strength.ranks.count(listed => ace_high(listed) == rank) == ranks.count(held => held == rank)
  }
}

// The cards that make the hand come first, and then the rest. Only in a run is an ace ever 1.
spec fn is_in_published_order(strength: Strength, cards: [Card]) -> Bool {
  (listed, ranks) = (strength.ranks, ranks_of(cards))
  match strength.category {
    :straight | :straight_flush => every i in 1..5 { listed[i] == listed[0] - i }
    :four_straight => listed[4] != 1 and every i in 1..4 { listed[i] == listed[0] - i }
    :flush => every i in 0..5 { listed[i] == ranks[i] }
    :four_flush => any suit: Suit {
      suited = ranks_of(cards.filter(card => card.suit == suit))
      suited.size == 4 and listed[4] != 1 and every i in 0..4 { listed[i] == suited[i] }
    }
    // A larger set comes before a smaller one, and otherwise the higher rank does.
    else => not listed.has(1) and every i in 1..ranks.size {
      (earlier, later) = (listed[i - 1], listed[i])
      (ranks.count(held => held == earlier), earlier) >= (ranks.count(held => held == later), later)
    }
  }
}

// One deck can't make five of a kind.
spec fn could_be_dealt(cards: [Card]) -> Bool {
  cards.size == 4 or (cards.size == 5 and any card in cards { card.rank != cards[4].rank })
}

// What each published line means.
spec fn makes(cards: [Card], category: Category) -> Bool {
  ranks = ranks_of(cards)
  match category {
    :high_card => true
    :pair => has_set(ranks, 2)
    :four_straight => has_run(ranks, 4)
    :four_flush => has_suit(cards, 4)
    :two_pair => has_set_and_pair(ranks, 2)
    :three_of_a_kind => has_set(ranks, 3)
    :straight => has_run(ranks, 5)
    :flush => has_suit(cards, 5)
    :full_house => has_set_and_pair(ranks, 3)
    :four_of_a_kind => has_set(ranks, 4)
    :straight_flush => has_run(ranks, 5) and has_suit(cards, 5)
  }
}

spec fn has_suit(cards: [Card], size: Int) -> Bool {
  any suit: Suit { cards.count(card => card.suit == suit) >= size }
}

spec fn has_set(ranks: [Tiebreak], size: Int) -> Bool {
  any rank in ranks { ranks.count(held => held == rank) >= size }
}

spec fn has_set_and_pair(ranks: [Tiebreak], size: Int) -> Bool {
  any rank in ranks {
    ranks.count(held => held == rank) >= size
      and any other in ranks { other != rank and ranks.count(held => held == other) >= 2 }
  }
}

spec fn has_run(ranks: [Tiebreak], length: Int) -> Bool {
  any top in length..=ace { is_run(ranks, top, length) }
}

spec fn is_run(ranks: [Tiebreak], top: Int, length: Int) -> Bool {
  has_rank(ranks, top)
    and has_rank(ranks, top - 1)
    and has_rank(ranks, top - 2)
    and has_rank(ranks, top - 3)
    and (length == 4 or has_rank(ranks, top - 4))
}

// An ace counts as 1 too.
spec fn has_rank(ranks: [Tiebreak], rank: Int) -> Bool {
  any held in ranks {
    held == if rank == 1 { ace } else { rank }
  }
}
