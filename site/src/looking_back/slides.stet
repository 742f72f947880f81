// The slides of a scene, and the one that you'd have made if you could have seen every card.
import ../rules/cards { Card }
import ../rules/layout { Layout, Row, Slot, has_slid, is_legal_slide, slide_between }
import ../rules/pots { Pot, Pots, Side }
import ../rules/showdown { settle }
import ./nets { row_net }
import ./scene { Scene }

pub data Slide { card: Card, from: Slot, to: Slot, is_secret: Bool }

// This is none if the side stayed. A slide leaves the gap where its card was.
pub fn slide_in(scene: Scene, side: Side) -> Slide? {
  spec earlier = scene.before.layout(side)
  claim every from in 0..15 {
    if has_slid(scene.after.layout(side), earlier, from) { result?.from == from }
  }

  claim if has_slid(scene.after.layout(side), earlier, none) { result is none }
  claim if result is some(slide) {
    slide.card == earlier.slots[slide.from]
      and earlier.slots[slide.to] is none
      and slide.is_secret == (slide.to % 5 >= earlier.exposed)
  }

  (before, after) = (scene.before.sight(side).own, scene.after.sight(side).own)
  Slide {
    card: try before.slots[after.gap],
    from: after.gap,
    to: before.gap,
    is_secret: not before.is_exposed(before.gap),
  }
}

// The slot to slide from, or none to stay, and how many chips more that nets than what you did.
pub data Hindsight { choice: Slot?, better_by: Int }

pub fn best_slide(scene: Scene) -> Hindsight {
  spec yours = scene.before.layout(:you)
  spec done = slide_between(scene.after.layout(:you), yours)
  claim if is_legal_slide(yours, done) {
    is_legal_slide(yours, result.choice)
      and result.better_by == slide_net(scene, result.choice) - slide_net(scene, done)
      and every other: Slot? {
        if is_legal_slide(yours, other) { is_preferred(result.choice, other, done, scene) }
      }
  }

  // Only a choice that nets more replaces an earlier one, so they're tried in order of preference.
  made = slide_in(scene, :you)?.from
  prove made == done
  (layout, your_net) = (scene.before.sight(:you).own, net_after(scene, made))
  var best = Hindsight { choice: made, better_by: 0 }
  staying = net_after(scene, none) - your_net
  if staying > 0 { best = Hindsight { choice: none, better_by: staying } }
  for from in 0..15 {
    invariant if is_legal_slide(yours, done) {
      is_legal_slide(yours, best.choice)
        and best.better_by == slide_net(scene, best.choice) - slide_net(scene, done)
        and place_among_equals(best.choice, done) < 2 + from
        and is_preferred(best.choice, done, done, scene)
        and is_preferred(best.choice, none, done, scene)
        and every tried in 0..from {
          if is_legal_slide(yours, tried) { is_preferred(best.choice, tried, done, scene) }
        }
    }

    if not layout.can_slide(from) { continue }
    better_by = net_after(scene, from) - your_net
    if better_by > best.better_by { best = Hindsight { choice: from, better_by } }
  }

  best
}

fn net_after(scene: Scene, choice: Slot?) -> Int {
  claim if is_legal_slide(scene.before.layout(:you), choice) { result == slide_net(scene, choice) }

  var yours = scene.before.sight(:you).own
  if choice is some(from) { yours.slide(from) }
  (rivals, pots) = (scene.after.sight(:rival).own, scene.before.pots)
  net_on(0, yours, rivals, pots) + net_on(1, yours, rivals, pots) + net_on(2, yours, rivals, pots)
}

fn net_on(row: Row, yours: Layout, rivals: Layout, pots: Pots) -> Int {
  claim result == row_net(row, open_stake(pots.rows[row]), yours.slots, rivals.slots)

  pot = pots.rows[row]
  if pot.is_open() {
    settle(pot, yours.strength(row), rivals.strength(row)).gain()
  } else {
    0
  }
}

// What a choice nets if the open rows are compared just after the rival's slide.
spec fn slide_net(scene: Scene, choice: Slot?) -> Int {
  opaque

  layout = scene.before.layout(:you)
  yours = layout.slots.swapped(choice else layout.gap, layout.gap)
  (rivals, pots) = (scene.after.layout(:rival).slots, scene.before.pots.rows)
  row_net(0, open_stake(pots[0]), yours, rivals)
    + row_net(1, open_stake(pots[1]), yours, rivals)
    + row_net(2, open_stake(pots[2]), yours, rivals)
}

spec fn open_stake(pot: Pot) -> Int {
  if pot.standing is :folded_by(_) { 0 } else { pot.stake }
}

spec fn is_preferred(choice: Slot?, other: Slot?, done: Slot?, scene: Scene) -> Bool {
  lead = slide_net(scene, choice) - slide_net(scene, other)
  lead > 0 or (lead == 0 and place_among_equals(choice, done) <= place_among_equals(other, done))
}

// What you did comes first, then staying, then the cards in reading order.
spec fn place_among_equals(choice: Slot?, done: Slot?) -> Int {
  if choice == done { return 0 }
  from = choice else return 1
  2 + from
}
