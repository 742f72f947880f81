// The split that you'd have made if you could have seen the rival's final rows.
import ../rules/cards { Card }
import ../rules/layout { Layout, Row, Slots, is_reordering }
import ../rules/pots { antes }
import ../rules/ranking { order_is_ignored, row_has_a_strength, strength_of }
import ./nets { row_net, score_in }

part split_lemmas

// What a split nets for the antes alone, whoever folded.
spec fn split_net(yours: Slots, rivals: Slots) -> Int {
  row_net(0, 5, yours, rivals) + row_net(1, 3, yours, rivals) + row_net(2, 2, yours, rivals)
}

pub fn net_for_antes(yours: Layout, rivals: Layout) -> Int {
  claim result == split_net(yours.slots, rivals.slots)

  ante_gain(0, yours, rivals) + ante_gain(1, yours, rivals) + ante_gain(2, yours, rivals)
}

pub fn ante_gain(row: Row, yours: Layout, rivals: Layout) -> Int {
  gain(row, yours.strength(row).score(), rivals.strength(row).score())
}

fn gain(row: Row, score: Int, to_beat: Int) -> Int {
  if score > to_beat { antes[row] } else if score < to_beat { -Int(antes[row]) } else { 0 }
}

// The best split of your cards. It's none if your own rows do as well.
pub fn better_split(yours: Layout, rivals: Layout) -> Layout? {
  claim if result is some(split) {
    is_reordering(split.slots, yours.slots)
      and split_net(split.slots, rivals.slots) > split_net(yours.slots, rivals.slots)
  }

  claim every other: Slots {
    if is_reordering(other, yours.slots) {
      split_net(other, rivals.slots) <= split_net((result else yours).slots, rivals.slots)
    }
  }

  // Each row then comes out with its highest card first, and any gap last.
  held = yours.slots.sorted_by(content => -(content?.rank else 0))
  scores = List.filled_by(whole_hand + 1, group => score_of(group, held))
  to_beat = [rivals.strength(0).score(), rivals.strength(1).score(), rivals.strength(2).score()]
  least = net_for_antes(yours, rivals)
  best = best_groups(scores, to_beat, least)
  prove is_search_of(yours, rivals, held, scores, to_beat)
  prove every other: Slots {
    if is_reordering(other, yours.slots) {
      split_net(other, rivals.slots) <= net_found(best, least, scores, to_beat)
    }
  } by {
    search_covers(
      other,
      yours,
      rivals,
      held,
      scores,
      to_beat,
      net_found(best, least, scores, to_beat),
    )
  }

  (top, middle) = try best
  rows = members(top, held) + members(middle, held) + members(whole_hand - top - middle, held)
  split = Layout.of(as_slots(rows)) else panic("the rows share a card")
  proof groups_are_laid_out(split, top, middle, yours, rivals, held, scores, to_beat)
  split
}

// A group has a bit for each of your fourteen cards and your gap. A row is a group of five.
const whole_hand = (1 << 15) - 1
type Group = Int where 0 <= it <= whole_hand

fn is_in(group: Group, place: Int) -> Bool {
  require 0 <= place < 15

  ((group >> place) & 1) == 1
}

fn members(group: Group, held: [Card?]) -> List<Card?> {
  require held.size == 15
  claim result == picked(group, held)

  var found = List<Card?>()
  for place, content in held {
    if is_in(group, place) { found.push(content) }
  }

  found
}

// This is none for a group that isn't a row.
fn score_of(group: Group, held: [Card?]) -> Int? {
  require held.size == 15
  claim result == group_score(group, held)

  row = members(group, held)
  if row.size == 5 { strength_of(row.filter_map(content => content)).score() } else { none }
}

// Tries all 756,756 splits, and gives the top and middle of the best, if it nets more than `least`.
fn best_groups(scores: [Int?], to_beat: [Int; 3], least: Int) -> (Group, Group)? {
  require scores.size == whole_hand + 1
  claim if result is some((top, middle)) {
    is_split(top, middle, scores) and groups_net(top, middle, scores, to_beat) > least
  }

  claim nets_at_most(net_found(result, least, scores, to_beat), scores, to_beat)

  rows =
    List.filled_by(whole_hand + 1, group => Group(group)).filter(group => scores[group] is not none)

  var best: (Group, Group)? = none, most = least
  prove every group: Group {
    if scores[group] is not none { rows.has(group) }
  }

  for i, top in rows {
    invariant every a in rows[..i] {
      every b in rows { is_at_most(a, b, most, scores, to_beat) }
    }

    spec so_far = most
    for j, middle in rows {
      invariant is_found(best, most, least, scores, to_beat) and most >= so_far
      invariant every b in rows[..j] { is_at_most(top, b, most, scores, to_beat) }

      if (top & middle) != 0 { continue }
      net = net_of(top, middle, scores, to_beat)
      if net > most { (best, most) = ((top, middle), net) }
    }
  }

  best
}

fn net_of(top: Group, middle: Group, scores: [Int?], to_beat: [Int; 3]) -> Int {
  require scores.size == whole_hand + 1 and (top & middle) == 0
  claim is_split(top, middle, scores) and result == groups_net(top, middle, scores, to_beat)

  (some(a), some(b), some(c)) = (scores[top], scores[middle], scores[whole_hand - top - middle])
    else panic("two rows leave a third")
  gain(0, a, to_beat[0]) + gain(1, b, to_beat[1]) + gain(2, c, to_beat[2])
}

fn as_slots(contents: [Card?]) -> Slots {
  require contents.size == 15
  claim every slot in 0..15 { result[slot] == contents[slot] }

  var slots: Slots = [none; 15]
  for slot, content in contents { slots[slot] = content }
  slots
}
