import random
import ../rival/splitting { tidy_slots }
import ../rules/cards { deck }
import ../rules/layout { in_reading_order }
import ../rules/samples { layout_of }

const dex = "5d 6s 7s 8d 9c  Tc Ts 4c Td Kd  Js 3c 6d Ac --"

test "rows that can't be bettered get no other split" {
  (yours, rivals) = (layout_of("Ah Kh 2h 9h 4h  Qs Qd 7c 7d 3s  8c 8s Jd 5c --"), layout_of(dex))
  expect net_for_antes(yours, rivals) == 4 and better_split(yours, rivals) is none
}

test "the best split may give up the top row, or settle for a tie" {
  (rival_rows, net) = each(
    ("9s Ts Js Qs Ks  3d 3c 6s 8d Tc  4d 5s 9d Jc --", 0),
    ("Ad Kd 9d 4d 2d  3d 3c 6s 8d Tc  4c 5s 9s Jc --", 5),
  )
  (yours, rivals) =
    (layout_of("8c 8s Jd 5c --  Qc Qd 7c 7d 3s  Ah Kh 2h 9h 4h"), layout_of(rival_rows))
  expect net_for_antes(better_split(yours, rivals) else yours, rivals) == net
}

// The ways to take this many cards, each with the cards that it leaves.
fn takings(count: Int, cards: [Card]) -> List<(List<Card>, List<Card>)> {
  if count == 0 { return [([], cards)] }
  first = cards.first() else return []
  takings(count - 1, cards[1..]).map(((taken, left)) => (taken + [first], left))
    + takings(count, cards[1..]).map(((taken, left)) => (taken, left + [first]))
}

// Tries the gap in each row, and every choice of cards for the top and then the middle.
fn slow_best_net(cards: [Card], rivals: Layout) -> Int {
  to_beat = List.filled_by(3, row => rivals.strength(row).score())
  var best = -10
  for sizes in [(4, 5), (5, 4), (5, 5)] {
    for (top, rest) in takings(sizes.0, cards) {
      top_net = 5 * outcome(top, to_beat[0])
      if top_net + 3 + 2 <= best { continue }
      for (middle, bottom) in takings(sizes.1, rest) {
        best =
          max(best, top_net + 3 * outcome(middle, to_beat[1]) + 2 * outcome(bottom, to_beat[2]))
      }
    }
  }

  best
}

fn outcome(row: [Card], to_beat: Int) -> Int { (strength_of(row).score() - to_beat).clamp(-1, 1) }

test "against a rival that splits well, the best split nets what a slow search finds" {
  set_time_limit(120s)
  var rng = random.new(each(0..6))
  cards = rng.sample(deck, 28)
  yours = Layout.of(in_reading_order(cards[..14])) else panic("it isn't a layout")
  rivals = Layout.of(tidy_slots(cards[14..])) else panic("it isn't a layout")
  best = better_split(yours, rivals) else yours
  expect cards[..14].all(card => best.slots.has(card))
  expect net_for_antes(best, rivals) == slow_best_net(cards[..14], rivals)
}
