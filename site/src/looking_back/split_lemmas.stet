// Why a search over groups of bits tries every layout of your cards.
part of splits

// What a group has of the cards that are held.
spec fn picked(group: Group, held: [Card?]) -> [Card?] {
  require held.size <= 15
  claim result.size <= held.size and every content in result { held.has(content) }

  last = held.last() else return []
  picked(group, held[..held.size - 1]) + if is_in(group, held.size - 1) { [last] } else { [] }
}

spec fn group_score(group: Group, held: [Card?]) -> Int? {
  opaque

  require held.size == 15

  row = picked(group, held)
  if row.size != 5 { return none }
  cards = row.filter_map(content => content)
  proof row_has_a_strength(cards)
  strength_of(cards).score()
}

// The two groups are rows with nothing in common, and so is what they leave.
spec fn is_split(top: Group, middle: Group, scores: [Int?]) -> Bool {
  scores.size == whole_hand + 1
    and (top & middle) == 0
    and top + middle <= whole_hand
    and scores[top] is not none
    and scores[middle] is not none
    and scores[whole_hand - top - middle] is not none
}

spec fn groups_net(top: Group, middle: Group, scores: [Int?], to_beat: [Int; 3]) -> Int {
  opaque

  if not is_split(top, middle, scores) { return 0 }
  gain(0, scores[top] else 0, to_beat[0])
    + gain(1, scores[middle] else 0, to_beat[1])
    + gain(2, scores[whole_hand - top - middle] else 0, to_beat[2])
}

spec fn net_found(best: (Group, Group)?, least: Int, scores: [Int?], to_beat: [Int; 3]) -> Int {
  if best is some((top, middle)) { groups_net(top, middle, scores, to_beat) } else { least }
}

spec fn is_found(
  best: (Group, Group)?,
  most: Int,
  least: Int,
  scores: [Int?],
  to_beat: [Int; 3],
) -> Bool {
  most == net_found(best, least, scores, to_beat)
    and if best is some((top, middle)) { is_split(top, middle, scores) and most > least }
}

spec fn is_at_most(
  top: Group,
  middle: Group,
  most: Int,
  scores: [Int?],
  to_beat: [Int; 3],
) -> Bool {
  if is_split(top, middle, scores) {
    groups_net(top, middle, scores, to_beat) <= most
  } else {
    true
  }
}

spec fn nets_at_most(most: Int, scores: [Int?], to_beat: [Int; 3]) -> Bool {
  every top: Group {
    every middle: Group { is_at_most(top, middle, most, scores, to_beat) }
  }
}

// The search was given the scores of these two layouts' cards.
spec fn is_search_of(
  yours: Layout,
  rivals: Layout,
  held: [Card?],
  scores: [Int?],
  to_beat: [Int; 3],
) -> Bool {
  held.size == 15
    and is_permutation(held, yours.slots)
    and scores.size == whole_hand + 1
    and (every group: Group { scores[group] == group_score(group, held) })
    and every row in 0..3 { to_beat[row] == score_in(rivals.slots, row) }
}

// The groups that were found, laid end to end, are your own cards, and net what the search said.
proof fn groups_are_laid_out(
  split: Layout,
  top: Group,
  middle: Group,
  yours: Layout,
  rivals: Layout,
  held: [Card?],
  scores: [Int?],
  to_beat: [Int; 3],
) {
  require is_search_of(yours, rivals, held, scores, to_beat) and is_split(top, middle, scores)
  require split.slots[..]
    == picked(top, held) + picked(middle, held) + picked(whole_hand - top - middle, held)
  claim is_reordering(split.slots, yours.slots)
  claim split_net(split.slots, rivals.slots) == groups_net(top, middle, scores, to_beat)

  bottom = Group(whole_hand - top - middle)
  prove picked(top, held).size == 5 and picked(middle, held).size == 5
  prove split.slots[0..5] == picked(top, held)
  prove split.slots[5..10] == picked(middle, held)
  prove split.slots[10..15] == picked(bottom, held)
  prove scores[top] == score_in(split.slots, 0)
  prove scores[middle] == score_in(split.slots, 1)
  prove scores[bottom] == score_in(split.slots, 2)
  prove every content in split.slots[..] { held.has(content) }
}

// Any layout of your cards is one of the splits that were tried.
proof fn search_covers(
  other: Slots,
  yours: Layout,
  rivals: Layout,
  held: [Card?],
  scores: [Int?],
  to_beat: [Int; 3],
  most: Int,
) {
  require is_search_of(yours, rivals, held, scores, to_beat) and nets_at_most(most, scores, to_beat)
  require is_reordering(other, yours.slots)
  claim split_net(other, rivals.slots) <= most

  same_cards(other, yours, held)
  (top, middle, bottom) =
    (group_of(other[0..5], held), group_of(other[5..10], held), group_of(other[10..15], held))
  rows_share_out(other, held)
  bits_share_out(top, middle, bottom)

  // Each row's group scores as that row does, so the search gave this layout's net to its groups.
  prove every row in 0..3 {
    scores[group_of(other[5 * row..5 * row + 5], held)] == score_in(other, row)
  } by {
    group_scores_as_row(other, row, held)
  }

  prove is_at_most(top, middle, most, scores, to_beat)
}

spec fn are_same_cards(other: Slots, held: [Card?]) -> Bool {
  held.size == 15
    and other.all_distinct(content => content)
    and held.all_distinct(content => content)
    and (every content in other { held.has(content) })
    and every content in held { other.has(content) }
}

proof fn same_cards(other: Slots, yours: Layout, held: [Card?]) {
  require is_reordering(other, yours.slots) and is_permutation(held, yours.slots)
  claim are_same_cards(other, held)

  pigeonhole(other, content => content, held)
}

// The group whose members are this row's.
spec fn group_of(row: [Card?], held: [Card?]) -> Group {
  opaque

  require held.size <= 15
  claim every place in 0..15 {
    is_in(result, place) == (place < held.size and row.has(held[place]))
  }

  last = held.last() else return 0
  rest = group_of(row, held[..held.size - 1])
  if row.has(last) { with_place(rest, held.size - 1) } else { rest }
}

spec fn with_place(group: Group, added: Int) -> Group {
  opaque

  require 0 <= added < 15
  claim every place in 0..15 {
    is_in(result, place) == (place == added or is_in(group, place))
  } by bits

  group | (1 << added)
}

spec fn is_in_just_one(top: Group, middle: Group, bottom: Group, place: Int) -> Bool {
  require 0 <= place < 15

  if is_in(top, place) {
    not is_in(middle, place) and not is_in(bottom, place)
  } else {
    is_in(middle, place) != is_in(bottom, place)
  }
}

proof fn rows_share_out(other: Slots, held: [Card?]) {
  require are_same_cards(other, held)

  spec top = group_of(other[0..5], held)
  spec middle = group_of(other[5..10], held)
  spec bottom = group_of(other[10..15], held)
  claim every place in 0..15 { is_in_just_one(top, middle, bottom, place) }

  prove every place in 0..15 { is_in_just_one(top, middle, bottom, place) } by {
    is_in_one_row(other, held[place])
  }
}

proof fn is_in_one_row(other: Slots, content: Card?) {
  require other.all_distinct(it => it) and other.has(content)
  claim if other[0..5].has(content) {
    not other[5..10].has(content) and not other[10..15].has(content)
  } else {
    other[5..10].has(content) != other[10..15].has(content)
  }
}

proof fn bits_share_out(top: Group, middle: Group, bottom: Group) {
  require every place in 0..15 { is_in_just_one(top, middle, bottom, place) }
  claim (top & middle) == 0 and top + middle + bottom == whole_hand by bits
}

// A row's group has its cards in another order, which the ranking ignores.
proof fn group_scores_as_row(other: Slots, row: Row, held: [Card?]) {
  require are_same_cards(other, held)
  claim group_score(group_of(other[5 * row..5 * row + 5], held), held) == score_in(other, row)

  contents = other[5 * row..5 * row + 5]
  group = group_of(contents, held)
  picks_the_row(group, contents, held)
  subset_is_reordered(contents, held)
  cards_are_reordered(picked(group, held), contents)
  found = picked(group, held).filter_map(content => content)
  cards = contents.filter_map(content => content)
  row_has_a_strength(found)
  row_has_a_strength(cards)
  order_is_ignored(found, cards)
}

proof fn picks_the_row(group: Group, row: [Card?], held: [Card?]) {
  require held.size <= 15
  require every place in 0..held.size { is_in(group, place) == row.has(held[place]) }
  claim picked(group, held) == held.filter(content => row.has(content))

  if held.size > 0 { picks_the_row(group, row, held[..held.size - 1]) }
}

proof fn subset_is_reordered(row: [Card?], held: [Card?]) {
  require row.all_distinct(content => content) and held.all_distinct(content => content)
  require every content in row { held.has(content) }
  claim is_permutation(held.filter(content => row.has(content)), row)

  prove every x: Card? {
    held.filter(content => row.has(content)).count_of(x) == row.count_of(x)
  } by {
    is_there_once(row, x)   // The row has a card once at most,
    is_there_once(held, x)  // and so do the cards that are held.
  }
}

proof fn is_there_once(contents: [Card?], x: Card?) {
  require contents.all_distinct(content => content)
  claim contents.count_of(x) == if contents.has(x) { 1 } else { 0 }

  if contents.size > 0 { is_there_once(contents[..contents.size - 1], x) }
}

proof fn cards_are_reordered(a: [Card?], b: [Card?]) {
  require is_permutation(a, b)
  claim is_permutation(a.filter_map(content => content), b.filter_map(content => content))

  prove every card: Card {
    a.filter_map(content => content).count_of(card)
      == b.filter_map(content => content).count_of(card)
  } by {
    cards_are_counted(a, card)  // Dropping the gap changes no card's count,
    cards_are_counted(b, card)  // in either order.
  }
}

proof fn cards_are_counted(contents: [Card?], card: Card) {
  claim contents.filter_map(content => content).count_of(card) == contents.count_of(some(card))
}
