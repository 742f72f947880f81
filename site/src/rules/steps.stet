// The steps of a hand, and what the rules say that each one does. `Game.play` is proved to do that.
import ./hand { Calls, Hand, ends_wager, moves_no_card }
import ./layout { Slot, Slots, has_slid, is_reordering, slide_between }
import ./pots { Bets }

pub type Step = arrange(Slots) | lock_in | bet(Bets) | answer(Calls) | slide(Slot?)

// Which cards a step moves, and which columns it turns.
pub spec fn moves_cards(step: Step, later: Hand, earlier: Hand) -> Bool {
  (yours, rivals) = (later.layout(:you), later.layout(:rival))
  (yours_before, rivals_before) = (earlier.layout(:you), earlier.layout(:rival))
  match step {
    :arrange(wanted) => later.phase == :arranging
      and rivals == rivals_before
      and (yours.slots == wanted or not is_reordering(wanted, yours_before.slots))
    :lock_in => moves_no_card(later, earlier) and later.exposed() == 1 and later.phase == :betting
    :bet(_) | :answer(_) => moves_no_card(later, earlier) and ends_wager(later, earlier)
    :slide(from) => has_slid(yours, yours_before, from)
      and has_slid(rivals, rivals_before, slide_between(rivals, rivals_before))
      and later.exposed() == earlier.exposed() + 1
      and later.phase is :betting | :showdown
  }
}
