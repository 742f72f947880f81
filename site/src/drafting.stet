// Your draft of the next step: the cards that you press or drop, your bets and answers, and Undo.
// A swap, a sort or Suggest is saved at once, and the rest waits for the main button.
import ./draft { Draft }
import ./orders { Order }
import ./rules/layout { Row, Slot, Slots }
import ./rules/pots { Chips }
import ./saved_match
import ./session
import ./views/messages

pub var draft = Draft {}

live your_layout = saved_match.current.map(game => game.hand.sight(:you).own)

// The slot whose card you've picked up, or have slid without yet confirming it.
pub live lifted = if @draft.slide is none { @draft.picked } else { @your_layout?.gap }

pub live can_undo = saved_match.phase is some(now) and @draft.can_undo(now)

// While you're arranging, one press picks a card up and the next swaps it. Later, a press slides.
pub fn press(slot: Slot) {
  match saved_match.phase {
    some(:arranging) => if @draft.picked is some(first) {
      swap(first, slot)
    } else {
      @draft.picked = slot
    }
    some(:sliding) => choose_slide(slot)
    else => {}
  }
}

// Both slots are as they're drawn, so a card that you've slid is dragged from where the gap was.
pub fn drop_card(from: Slot, to: Slot) {
  layout = @your_layout else return
  if saved_match.phase == :arranging {
    swap(from, to)
  } else if to == layout.gap or (from == layout.gap and to == @draft.slide) {
    choose_slide(from)
  } else if to == @draft.slide {
    messages.explain("You get only one slide before each column.")
  } else {
    messages.explain("A card can only slide into your gap.")
  }
}

fn choose_slide(slot: Slot) {
  layout = @your_layout else return
  if slot != layout.gap and layout.is_exposed(slot) {
    messages.explain("An exposed card never moves.")
  }

  @draft.choose_slide(layout, slot)
}

fn swap(a: Slot, b: Slot) {
  layout = @your_layout else return
  var slots = layout.slots
  slots.swap(a, b)
  rearrange(slots)
}

pub fn lay_out(order: Order) {
  layout = @your_layout else return
  rearrange(order.slots(layout.cards()))
}

fn rearrange(take slots: Slots) {
  before = @your_layout?.slots else return
  if session.take_step(:arrange(slots)) { @draft.remember(before, slots) }
}

pub fn undo() {
  now = saved_match.phase else return
  if @draft.undo(now) is some(step) { _ = session.take_step(step) }
}

pub fn set_bet(row: Row, amount: Chips) { @draft.bets[row] = amount }
pub fn set_call(row: Row, calls: Bool) { @draft.calls[row] = calls }

pub fn cycle_choice(row: Row) {
  game = saved_match.current else return
  @draft.cycle(game.hand, row)
}

pub fn put_back() { @draft.put_back() }
pub fn clear() { @draft = Draft {} }
