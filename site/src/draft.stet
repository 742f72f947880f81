// What you've chosen for your next step, and can still take back.
import ./rules/hand { Calls, Hand, Phase }
import ./rules/layout { Layout, Row, Slot, Slots, follows, has_slid, is_legal_slide }
import ./rules/pots { Bets, Chips }
import ./rules/steps { Step }

pub data Draft {
  // The first of two slots to swap.
  picked: Slot? = none,
  bets: Bets = [0; 3],
  calls: Calls = [true; 3],
  slide: Slot? = none,
  // How your cards lay before each swap, sort or Suggest that Undo can take back, oldest first.
  earlier_splits: List<Slots> = [],
}

// The step that confirms the draft. After the showdown, the hand has no more steps.
pub fn Draft.step(self, phase: Phase) -> Step? {
  match phase {
    :arranging => :lock_in
    :betting => :bet(@bets)
    :answering => :answer(@calls)
    :sliding => :slide(@slide)
    :showdown => none
  }
}

// Your layout as it's drawn, which is with the slide already made.
pub fn Draft.preview(self, layout: Layout) -> Layout {
  claim follows(result, layout)
  claim if is_legal_slide(layout, @slide) { has_slid(result, layout, @slide) }

  var shown = layout
  if @slide is some(from) { shown.slide(from) }
  shown
}

// Choosing either end of the slide takes it back, and choosing another hidden card replaces it.
pub fn Draft.choose_slide(edit self, layout: Layout, slot: Slot) {
  claim if is_legal_slide(layout, old @slide) { is_legal_slide(layout, @slide) }

  if slot == layout.gap or @slide == slot {
    @slide = none
  } else if layout.can_slide(slot) {
    @slide = slot
  }
}

pub fn Draft.put_back(edit self) {
  claim self == (Draft { ..old self, picked: none, slide: none })

  @picked = none
  @slide = none
}

// A move that changed nothing doesn't count.
pub fn Draft.remember(edit self, before: Slots, after: Slots) {
  claim @earlier_splits
    == if after == before { old @earlier_splits } else { (old @earlier_splits) + [before] }

  if after != before { @earlier_splits.push(before) }
}

// The lock-in and a confirmed slide each turn a column, so nothing before them can be taken back.
pub fn Draft.can_undo(self, phase: Phase) -> Bool {
  claim result
    == ((phase == :arranging and @earlier_splits.size > 0)
      or (phase == :sliding and @slide is not none))

  match phase {
    :arranging => not @earlier_splits.is_empty()
    :sliding => @slide is not none
    else => false
  }
}

// Takes back your latest move. A split is saved, so this returns the step that restores it, whereas
// a slide was only in the draft.
pub fn Draft.undo(edit self, phase: Phase) -> Step? {
  spec splits = old @earlier_splits
  claim never panics
  claim (self != old self) == old @can_undo(phase)
  claim if old @can_undo(phase) { @picked is none }
  claim if phase == :sliding { @slide is none }
  claim if phase == :arranging and splits.last() is some(latest) {
    result == :arrange(latest) and @earlier_splits == splits[..splits.size - 1]
  } else {
    result is none and @earlier_splits == splits
  }

  // It never changes a bet or an answer, and nothing that's saved once you've locked in.
  claim @bets == old @bets and @calls == old @calls
  claim result is none or phase == :arranging

  if not @can_undo(phase) { return none }
  @put_back()
  if phase == :sliding { return none }
  :arrange(@earlier_splits.pop() else panic("there's a move to undo"))
}

// You can check, bet half the limit, or bet all of it.
pub fn bet_choices(limit: Chips) -> List<Chips> {
  claim result.has(0) and result.has(limit) and every bet in result { bet <= limit }

  match limit {
    0 => [0]
    1 => [0, 1]
    else => [0, limit / 2, limit]
  }
}

// Moves on to a row's next bet, or to its other answer.
pub fn Draft.cycle(edit self, hand: Hand, row: Row) {
  pot = hand.pots.rows[row]
  if pot.standing == :waiting_for(:you) {
    @calls[row] = not @calls[row]
  } else if hand.phase == :betting and pot.is_open() {
    bet = @bets[row]
    @bets[row] = bet_choices(hand.bet_limit()).first_where(choice => choice > bet) else 0
  }
}
