// The steps by which the ranking's laws are proved. They state no rule of their own.
part of ranking

// The ranks of four or five cards from one deck, highest first.
spec fn is_row(ranks: [Tiebreak]) -> Bool {
  4 <= ranks.size <= 5
    and ranks[0] >= ranks[1] >= ranks[2] >= ranks[3] >= 2
    and (ranks.size == 4 or (ranks[3] >= ranks[4] >= 2 and ranks[0] != ranks[4]))
}

spec fn rank_at(ranks: [Tiebreak], i: Int) -> Tiebreak { ranks.get(i) else 0 }

proof fn ranks_are_a_row(cards: [Card]) {
  require could_be_dealt(cards)
  claim is_row(ranks_of(cards))
}

proof fn ranks_ignore_order(a: [Card], b: [Card]) {
  require a.size <= 5 and is_permutation(a, b)
  claim ranks_of(a) == ranks_of(b)

  sorting_ignores_order(a.map(card => Tiebreak(card.rank)), b.map(card => Tiebreak(card.rank)))
}

proof fn sorting_ignores_order(a: [Tiebreak], b: [Tiebreak]) {
  require a.size <= 5 and is_permutation(a, b)
  claim highest_first(a) == highest_first(b)

  prove a.sorted() == b.sorted()
}

// Every pattern of equal ranks, with the cards that make the hand first.
spec fn sets_in(ranks: [Tiebreak]) -> Strength {
  (a, b, c, d, e) =
    (rank_at(ranks, 0), rank_at(ranks, 1), rank_at(ranks, 2), rank_at(ranks, 3), rank_at(ranks, 4))
  if a == d { return line(:four_of_a_kind, [a, b, c, d, e]) }
  if b == e { return line(:four_of_a_kind, [b, c, d, e, a]) }
  if a == c and d == e { return line(:full_house, [a, b, c, d, e]) }
  if a == b and c == e { return line(:full_house, [c, d, e, a, b]) }
  if a == c { return line(:three_of_a_kind, [a, b, c, d, e]) }
  if b == d { return line(:three_of_a_kind, [b, c, d, a, e]) }
  if c == e { return line(:three_of_a_kind, [c, d, e, a, b]) }
  if a == b and c == d { return line(:two_pair, [a, b, c, d, e]) }
  if a == b and d == e { return line(:two_pair, [a, b, d, e, c]) }
  if b == c and d == e { return line(:two_pair, [b, c, d, e, a]) }
  if a == b { return line(:pair, [a, b, c, d, e]) }
  if b == c { return line(:pair, [b, c, a, d, e]) }
  if c == d { return line(:pair, [c, d, a, b, e]) }
  if d == e { return line(:pair, [d, e, a, b, c]) }
  line(:high_card, [a, b, c, d, e])
}

spec fn line(category: Category, ranks: [Tiebreak; 5]) -> Strength { Strength { category, ranks } }

// `copies`, written out for five ranks.
spec fn tally(ranks: [Tiebreak], rank: Int) -> Int {
  one_if(rank_at(ranks, 0) == rank)
    + one_if(rank_at(ranks, 1) == rank)
    + one_if(rank_at(ranks, 2) == rank)
    + one_if(rank_at(ranks, 3) == rank)
    + one_if(rank_at(ranks, 4) == rank)
}

spec fn one_if(condition: Bool) -> Int {
  if condition { 1 } else { 0 }
}

proof fn copies_are_tallied(ranks: [Tiebreak]) {
  require 4 <= ranks.size <= 5
  claim every rank in 1..=ace { copies(ranks, rank) == tally(ranks, rank) }
}

// A list has only one sorted order, so the sort in `by_sets` gives the pattern in `sets_in`.
proof fn sets_are_ordered(ranks: [Tiebreak], ordered: [Tiebreak]) {
  require is_permutation(ordered, ranks)
  require every i in 1..ordered.size {
    (copies(ranks, ordered[i - 1]), ordered[i - 1]) >= (copies(ranks, ordered[i]), ordered[i])
  }

  claim if is_row(ranks) {
    every i in 0..5 { rank_at(ordered, i) == sets_in(ranks).ranks[i] }
  }

  claim if is_row(ranks) {
    every rank in 1..=ace { copies(ranks, rank) == tally(ranks, rank) }
  }

  if is_row(ranks) {
    copies_are_tallied(ranks)
    listed = sets_in(ranks).ranks[..ranks.size]
    patterns_are_ordered(ranks, listed)
    permutation_sorted(ordered, listed, (x, y) => comes_before(ranks, x, y))
  }
}

spec fn comes_before(ranks: [Tiebreak], x: Int, y: Int) -> Bool {
  15 * tally(ranks, x) + x > 15 * tally(ranks, y) + y
}

proof fn patterns_are_ordered(ranks: [Tiebreak], listed: [Tiebreak]) {
  require is_row(ranks) and listed == sets_in(ranks).ranks[..ranks.size]
  claim is_permutation(ranks, listed)
  claim every i in 1..listed.size {
    listed[i - 1] == listed[i] or comes_before(ranks, listed[i - 1], listed[i])
  }
}

proof fn sets_are_counted(ranks: [Tiebreak]) {
  require is_row(ranks)

  spec sets = sets_in(ranks).category
  claim has_set(ranks, 2) == (sets != :high_card)
  claim has_set(ranks, 3) == (sets is :three_of_a_kind | :full_house | :four_of_a_kind)
  claim has_set(ranks, 4) == (sets == :four_of_a_kind)
  claim has_set_and_pair(ranks, 2) == (sets is :two_pair | :full_house)
  claim has_set_and_pair(ranks, 3) == (sets == :full_house)
  claim if has_run(ranks, 5) { has_run(ranks, 4) and sets == :high_card }

  copies_are_tallied(ranks)
  prove every rank in ranks { ranks.count(held => held == rank) == tally(ranks, rank) }
}

// The sets, unless a run beats them, and then the highest run.
spec fn is_best_by_ranks(strength: Strength, ranks: [Tiebreak]) -> Bool {
  sets = sets_in(ranks)
  if Int(sets.category) >= Int(Category.two_pair) or not has_run(ranks, 4) {
    return strength == sets
  }

  (category, length) = if has_run(ranks, 5) {
    (Category.straight, 5)
  } else {
    (Category.four_straight, 4)
  }

  top = strength.ranks[0]
  strength.category == category
    and top >= length
    and is_run(ranks, top, length)
    and (every higher in top + 1..=ace { not is_run(ranks, higher, length) })
    and (every i in 0..length { strength.ranks[i] == top - i })
    and (strength.ranks[4] == 0) == (ranks.size == 4)
}

proof fn one_rank_is_spare(ranks: [Tiebreak], run: [Tiebreak], spare: Int) {
  require ranks.size <= 5
    and 4 <= run.size <= 5
    and run[0] >= run.size
    and is_run(ranks, run[0], run.size)
  require every i, rank in run { rank == run[0] - i }
  require spare == ranks.sum(rank => Int(rank)) - run.sum(ace_high)
  claim 0 <= spare <= ace and (run.size == 4 or spare == 0)
  claim if is_row(ranks) { spare != 1 and total_of(ranks) == total_of(run) + spare }

  prove ranks.sum(rank => Int(rank))
    == rank_at(ranks, 0)
      + rank_at(ranks, 1)
      + rank_at(ranks, 2)
      + rank_at(ranks, 3)
      + rank_at(ranks, 4)
  prove run.sum(ace_high) == run[0] + run[1] + run[2] + ace_high(run[3]) + ace_high(rank_at(run, 4))
}

spec fn total_of(ranks: [Tiebreak]) -> Int {
  ace_high(rank_at(ranks, 0))
    + ace_high(rank_at(ranks, 1))
    + ace_high(rank_at(ranks, 2))
    + ace_high(rank_at(ranks, 3))
    + ace_high(rank_at(ranks, 4))
}

// Given its run, this is enough to say which rank a row has left over.
spec fn adds_up_to(listed: [Tiebreak], ranks: [Tiebreak]) -> Bool {
  total_of(listed) == total_of(ranks) and (rank_at(listed, 4) != 1 or rank_at(listed, 3) == 2)
}

// `lists_each_rank`, written out for five ranks.
spec fn tallies_agree(listed: [Tiebreak], ranks: [Tiebreak]) -> Bool {
  every rank in 2..=ace {
    tally(listed, rank) + (if rank == ace { tally(listed, 1) } else { 0 }) == tally(ranks, rank)
  }
}

proof fn tallies_are_counts(strength: Strength, ranks: [Tiebreak]) {
  require 4 <= ranks.size <= 5 and tallies_agree(strength.ranks, ranks)
  require ranks.size == 5 or strength.ranks[4] == 0
  claim lists_each_rank(strength, ranks)

  copies_are_tallied(ranks)
  prove every rank in 2..=ace {
    strength.ranks.count(listed => ace_high(listed) == rank)
      == tally(strength.ranks, rank) + (if rank == ace { tally(strength.ranks, 1) } else { 0 })
  }
}

proof fn run_lists_each_rank(listed: [Tiebreak; 5], ranks: [Tiebreak]) {
  require is_row(ranks) and listed[0] >= 4 and is_run(ranks, listed[0], 4)
  require total_of(listed) == total_of(ranks) and every i in 0..4 { listed[i] == listed[0] - i }
  claim tallies_agree(listed, ranks)
}

proof fn sets_list_each_rank(ranks: [Tiebreak]) {
  require is_row(ranks)
  claim tallies_agree(sets_in(ranks).ranks, ranks)
}

proof fn plain_ties_are_in_order(cards: [Card], ranks: [Tiebreak], plain: Strength) {
  require cards.size <= 5 and ranks == ranks_of(cards) and is_row(ranks)
  require is_best_by_ranks(plain, ranks)
  require if plain.category is :four_straight | :straight { adds_up_to(plain.ranks, ranks) }
  claim lists_each_rank(plain, ranks)
  claim is_in_published_order(plain, cards)

  if plain.category is :four_straight | :straight {
    run_lists_each_rank(plain.ranks, ranks)
  } else {
    prove plain == sets_in(ranks)
    sets_list_each_rank(ranks)
    copies_are_tallied(ranks)
    prove every rank in 1..=ace { ranks.count(held => held == rank) == tally(ranks, rank) }
    prove not plain.ranks.has(1)
    prove every i in 1..ranks.size {
      (earlier, later) = (plain.ranks[i - 1], plain.ranks[i])
      later >= 2
        and earlier >= 2
        and (tally(ranks, earlier), earlier) >= (tally(ranks, later), later)
    }
  }

  tallies_are_counts(plain, ranks)
}

proof fn ranks_are_counted(cards: [Card], rank: Int) {
  require cards.size <= 5
  claim tally(ranks_of(cards), rank) == cards.count(card => card.rank == rank) or rank == 0

  prove ranks_of(cards).count(held => held == rank)
    == cards.map(card => Tiebreak(card.rank)).count(held => held == rank)
}

proof fn suited_ties_are_in_order(cards: [Card], suit: Suit, strength: Strength) {
  require 4 <= cards.size <= 5 and suit_size(cards, suit) >= 4
  require strength.category == if suit_size(cards, suit) == 5 { :flush } else { :four_flush }
  require every i in 0..5 { strength.ranks[i] == rank_at(suit_first(cards, suit), i) }
  claim lists_each_rank(strength, ranks_of(cards))
  claim is_in_published_order(strength, cards)

  (suited, others) =
    (cards.filter(card => card.suit == suit), cards.filter(card => card.suit != suit))
  prove suited.size == suit_size(cards, suit) and suited.size + others.size == cards.size
  prove if suited.size == 5 { suited == cards }
  prove every rank in 1..=ace { tally(strength.ranks, rank) == tally(ranks_of(cards), rank) } by {
    ranks_are_counted(cards, rank)
    ranks_are_counted(suited, rank)
    ranks_are_counted(others, rank)
    prove cards.count(card => card.rank == rank)
      == suited.count(card => card.rank == rank) + others.count(card => card.rank == rank)
    prove tally(strength.ranks, rank)
      == tally(ranks_of(suited), rank) + tally(ranks_of(others), rank)
  }

  ranks_are_counted(cards, 1)
  prove tally(strength.ranks, 1) == 0
  tallies_are_counts(strength, ranks_of(cards))
  prove every i in 0..suited.size { strength.ranks[i] == ranks_of(suited)[i] }
}

spec fn is_stronger(a: Strength, b: Strength) -> Bool {
  Int(a.category) > Int(b.category) or (a.category == b.category and has_higher_ranks(a, b))
}

// `full` is `short` with one more rank, in its place.
spec fn is_insertion(full: [Tiebreak], short: [Tiebreak], rank: Int) -> Bool {
  short.size == 4
    and full.size == 5
    and is_row(short)
    and is_row(full)
    and full[0] == max(short[0], rank)
    and full[1] == min(short[0], max(short[1], rank))
    and full[2] == min(short[1], max(short[2], rank))
    and full[3] == min(short[2], max(short[3], rank))
    and full[4] == min(short[3], rank)
}

proof fn rank_is_inserted(four: [Card], five: [Card], fifth: Card) {
  require four.size == 4 and five == four + [fifth] and four.any(card => card.rank != fifth.rank)
  claim is_insertion(ranks_of(five), ranks_of(four), fifth.rank)

  (short, full, rank) = (ranks_of(four), ranks_of(five), Tiebreak(fifth.rank))
  sorting_inserts(short, full, rank)
}

proof fn sorting_inserts(short: [Tiebreak], full: [Tiebreak], rank: Tiebreak) {
  require short.size == 4 and is_row(short) and rank >= 2 and short.any(held => held != rank)
  require is_permutation(full, short + [rank])
    and every i in 1..full.size { full[i - 1] >= full[i] }
  claim is_insertion(full, short, rank)

  (a, b, c, d) = (short[0], short[1], short[2], short[3])
  inserted: [Tiebreak; 5] = [
    max(a, rank),
    min(a, max(b, rank)),
    min(b, max(c, rank)),
    min(c, max(d, rank)),
    min(d, rank),
  ]
  prove is_permutation(short + [rank], inserted)
  permutation_sorted(full, inserted, (x, y) => x > y)
}

proof fn fifth_rank_helps(
  short: [Tiebreak],
  full: [Tiebreak],
  rank: Int,
  before: Strength,
  after: Strength,
) {
  require is_insertion(full, short, rank)
    and is_best_by_ranks(before, short)
    and is_best_by_ranks(after, full)
  claim is_stronger(after, before) and before.category != :straight

  prove if has_run(short, 4) { is_run(full, before.ranks[0], 4) }
}

proof fn fifth_is_left_over(four: [Card], five: [Card], fifth: Card, suit: Suit) {
  require four.size == 4
    and five == four + [fifth]
    and suit_size(four, suit) == 4
    and fifth.suit != suit
  claim suit_first(four, suit).size == 4
  claim suit_first(five, suit) == suit_first(four, suit) + [Tiebreak(fifth.rank)]

  prove five.filter(card => card.suit == suit) == four.filter(card => card.suit == suit)
  prove four.filter(card => card.suit != suit).size == 0
  prove five.filter(card => card.suit != suit) == [fifth]
}
