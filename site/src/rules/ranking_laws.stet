// What the page publishes about the ranking, stated as claims.
part of ranking

// A higher line wins, whatever the ranks. Within a line, the first rank that differs decides.
pub proof fn higher_line_wins(a: Strength, b: Strength) {
  claim if Int(a.category) > Int(b.category) { a.score() > b.score() }
  claim if a.category == b.category { (a.score() > b.score()) == has_higher_ranks(a, b) }
  claim (a.score() == b.score()) == (a == b)
}

spec fn has_higher_ranks(a: Strength, b: Strength) -> Bool {
  any i in 0..5 {
    a.ranks[i] > b.ranks[i] and every j in 0..i { a.ranks[j] == b.ranks[j] }
  }
}

pub proof fn order_is_ignored(a: [Card], b: [Card]) {
  require a.size <= 5 and is_permutation(a, b)
  claim if strength_of(a) returns strength { strength_of(b) == strength }

  ranks_ignore_order(a, b)
  prove every suit: Suit { suit_size(a, suit) == suit_size(b, suit) }
  prove long_suit(a) == long_suit(b)
  if long_suit(a) is some(suit) {
    ranks_ignore_order(a.filter(card => card.suit == suit), b.filter(card => card.suit == suit))
    ranks_ignore_order(a.filter(card => card.suit != suit), b.filter(card => card.suit != suit))
    prove suit_first(a, suit) == suit_first(b, suit)
  }
}

proof fn ranks_ignore_order(a: [Card], b: [Card]) {
  require a.size <= 5 and is_permutation(a, b)
  claim ranks_of(a) == ranks_of(b)

  sorting_ignores_order(a.map(card => Tiebreak(card.rank)), b.map(card => Tiebreak(card.rank)))
}

proof fn sorting_ignores_order(a: [Tiebreak], b: [Tiebreak]) {
  require a.size <= 5 and is_permutation(a, b)
  claim highest_first(a) == highest_first(b)

  prove a.sorted() == b.sorted()
}
