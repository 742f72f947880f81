// The one ranking by which every row is judged, whether it has five cards or four. It's the ranking
// of Sökö, or Canadian stud: poker's own, with two more categories between a pair and two pair.
import ./cards { Card, Suit, ace, rank_name, rank_plural }

part ranking_laws
part ranking_lemmas

// The categories go from weakest to strongest. The page publishes this very table.
pub table Category | title: Str        | meaning: Str                        | example: Str {
  high_card        | "High card"       | "None of the above"                 | "As Jd 8c 4h"
  pair             | "Pair"            | "Two of one rank"                   | "Ks Kh 9d 3c"
  four_straight    | "Four-straight"   | "Four ranks in a run"               | "9c 8d 7s 6h"
  four_flush       | "Four-flush"      | "Four of one suit"                  | "Qd 9d 6d 2d"
  two_pair         | "Two pair"        | "Two each of two ranks"             | "Js Jh 5c 5d"
  three_of_a_kind  | "Three of a kind" | "Three of one rank"                 | "7s 7h 7c Kd"
  straight         | "Straight"        | "Five ranks in a run"               | "Ts 9h 8c 7d 6s"
  flush            | "Flush"           | "Five of one suit"                  | "Ac Jc 8c 6c 3c"
  full_house       | "Full house"      | "Three of one rank, two of another" | "Qs Qh Qd 4c 4s"
  four_of_a_kind   | "Four of a kind"  | "Four of one rank"                  | "8s 8h 8c 8d"
  straight_flush   | "Straight flush"  | "Five of one suit in a run"         | "9h 8h 7h 6h 5h"
}

// `ranks` breaks ties within a category, and has the ranks that matter most first. A missing card
// counts as 0, below any real one, and an ace that's played low counts as 1.
pub data Strength { category: Category, ranks: [Tiebreak; 5] }

type Tiebreak = Int where 0 <= it <= ace

// A stronger row has a higher score, and equal scores tie.
pub fn Strength.score(self) -> Int {
  var score = Int(@category)
  for rank in @ranks { score = score * 15 + rank }
  score
}

// The best that these cards make. It takes fewer than four too, for a row that's partly exposed.
pub fn strength_of(cards: [Card]) -> Strength {
  require cards.size <= 5
  claim never panics

  plain = by_ranks(ranks_of(cards))
  suit = long_suit(cards) else return plain
  suited: Category = if suit_size(cards, suit) == 5 { :flush } else { :four_flush }
  if not plain.is_below(suited) { return plain }
  if plain.category == :straight { return Strength { ..plain, category: :straight_flush } }
  ranked(suited, suit_first(cards, suit))
}

fn Strength.is_below(self, category: Category) -> Bool { Int(@category) < Int(category) }

fn ranks_of(cards: [Card]) -> List<Tiebreak> {
  claim is_permutation(result, cards.map(card => Tiebreak(card.rank)))
  claim every i in 1..result.size { result[i - 1] >= result[i] }

  highest_first(cards.map(card => Tiebreak(card.rank)))
}

fn highest_first(ranks: [Tiebreak]) -> List<Tiebreak> { ranks.sorted().reversed() }

// What the ranks make, leaving suits aside. They come highest first.
fn by_ranks(ranks: [Tiebreak]) -> Strength {
  require ranks.size <= 5
  claim never panics
  claim if is_row(ranks) { is_best_by_ranks(result, ranks) }
  claim if is_row(ranks) and result.category is :four_straight | :straight {
    adds_up_to(result.ranks, ranks)
  }

  sets = by_sets(ranks)
  if not sets.is_below(:two_pair) { return sets }
  if as_run(ranks, 5) is some(run) { return ranked(:straight, run) }
  if as_run(ranks, 4) is some(run) { return ranked(:four_straight, run) }
  sets
}

fn ranked(category: Category, ranks: [Tiebreak]) -> Strength {
  require ranks.size <= 5
  claim result.category == category and every i in 0..5 { result.ranks[i] == rank_at(ranks, i) }

  var padded: [Tiebreak; 5] = [0; 5]
  for i, rank in ranks { padded[i] = rank }
  Strength { category, ranks: padded }
}

// What the ranks make by matching alone. They come highest first.
fn by_sets(ranks: [Tiebreak]) -> Strength {
  require ranks.size <= 5
  claim if is_row(ranks) { result == sets_in(ranks) }

  // The larger set comes first, and then the higher rank.
  ordered = ranks.sorted_by(rank => -(15 * copies(ranks, rank) + rank))
  proof sets_are_ordered(ranks, ordered)
  largest = if ordered.first() is some(rank) { copies(ranks, rank) } else { 0 }
  second = if ordered.get(largest) is some(rank) { copies(ranks, rank) } else { 0 }
  ranked(category_of_sets(largest, second), ordered)
}

fn copies(ranks: [Tiebreak], rank: Int) -> Int { ranks.count(other => other == rank) }

table category_of_sets(largest: Int, second: Int) -> Category {
  4 | _ => :four_of_a_kind
  3 | 2 => :full_house
  3 | _ => :three_of_a_kind
  2 | 2 => :two_pair
  2 | _ => :pair
  _ | _ => :high_card
}

// If `length` ranks are in a run, returns the highest such run and then the rank that's left over.
fn as_run(ranks: [Tiebreak], length: Int) -> List<Tiebreak>? {
  require ranks.size <= 5 and 4 <= length <= 5
  claim never panics
  claim every top in length..=ace {
    if is_run(ranks, top, length) { result is some(run) and run.size > 0 and run[0] >= top }
  }

  claim if result is some(run) {
    length <= run.size <= 5
      and is_run(ranks, run[0], length)
      and every i in 0..length { run[i] == run[0] - i }
  }

  claim if result is some(run) and is_row(ranks) {
    run.size == ranks.size and every rank in run { rank > 0 }
  }

  claim if result is some(run) and is_row(ranks) { adds_up_to(run, ranks) }

  var found = 0
  for low in reverse 1..ace + 1 {
    invariant 0 <= found < length and low + found <= ace + 1
    invariant every rank in low..low + found { has_rank(ranks, rank) }
    invariant not has_rank(ranks, low + found)
    invariant every top in low + length - 1..=ace { not is_run(ranks, top, length) }

    found = if ranks.has(ace_high(low)) { found + 1 } else { 0 }
    if found == length {
      run: List<Tiebreak> = List.filled_by(length, i => low + length - 1 - i)
      spare = ranks.sum(rank => Int(rank)) - run.sum(ace_high)
      proof one_rank_is_spare(ranks, run, spare)
      return if spare == 0 { run } else { run + [spare] }
    }
  }

  none
}

fn ace_high(rank: Tiebreak) -> Int {
  if rank == 1 { ace } else { rank }
}

// The suit that four of the cards share, or all five.
fn long_suit(cards: [Card]) -> Suit? {
  proved require cards.size <= 5
  claim every suit: Suit { (result == suit) == (suit_size(cards, suit) >= 4) }

  Suit.all.first_where(suit => suit_size(cards, suit) >= 4)
}

fn suit_size(cards: [Card], suit: Suit) -> Int { cards.count(card => card.suit == suit) }

// The suit's ranks, highest first, and then the one that's left over.
fn suit_first(cards: [Card], suit: Suit) -> List<Tiebreak> {
  ranks_of(cards.filter(card => card.suit == suit))
    + ranks_of(cards.filter(card => card.suit != suit))
}

// The hand as a player would say it, such as "Pair of kings".
pub fn Strength.name(self) -> Text {
  [top, _, third, fourth, _] = @ranks
  if top == 0 { return "No cards" }
  match @category {
    :high_card => "High card, {rank_name(top)}"
    :pair => "Pair of {rank_plural(top)}"
    :two_pair => "Two pair, {rank_plural(top)} and {rank_plural(third)}"
    :three_of_a_kind => "Three {rank_plural(top)}"
    :full_house => "Full house, {rank_plural(top)} over {rank_plural(fourth)}"
    :four_of_a_kind => "Four {rank_plural(top)}"
    else => "{@category.title}, {rank_name(top)} high"
  }
}
