// The steps of a hand, and what the rules say that each one does. `Game.play` is proved to do that.
import ./hand { Calls, Hand, are_within_limit, ends_wager, moves_no_card }
import ./layout { Slot, Slots, has_slid, is_legal_slide, is_reordering, slide_between }
import ./pots { Bets, Pot, took_answer, took_bets }

pub type Step = arrange(Slots) | lock_in | bet(Bets) | answer(Calls) | slide(Slot?)

// When a step may be taken.
pub spec fn is_legal(step: Step, hand: Hand) -> Bool {
  match step {
    :arrange(_) | :lock_in => hand.phase == :arranging
    :bet(bets) => hand.phase == :betting and are_within_limit(bets, hand)
    :answer(_) => hand.phase == :answering
    :slide(from) => hand.phase == :sliding and is_legal_slide(hand.layout(:you), from)
  }
}

// Which cards a step moves, and which columns it turns.
pub spec fn moves_cards(step: Step, later: Hand, earlier: Hand) -> Bool {
  (yours, rivals) = (later.layout(:you), later.layout(:rival))
  (yours_before, rivals_before) = (earlier.layout(:you), earlier.layout(:rival))
  match step {
    :arrange(wanted) => later.phase == :arranging
      and rivals == rivals_before
      and (yours.slots == wanted or not is_reordering(wanted, yours_before.slots))
    :lock_in => moves_no_card(later, earlier) and later.exposed() == 1 and later.phase == :betting
    :bet(_) | :answer(_) => moves_no_card(later, earlier) and ends_wager(later, earlier)
    :slide(from) => has_slid(yours, yours_before, from)
      and has_slid(rivals, rivals_before, slide_between(rivals, rivals_before))
      and later.exposed() == earlier.exposed() + 1
      and later.phase is :betting | :showdown
  }
}

// Which chips a step puts in the pots.
pub spec fn moves_chips(step: Step, later: Hand, earlier: Hand) -> Bool {
  every row in 0..3 {
    (pot, before) = (later.pots.rows[row], earlier.pots.rows[row])
    match step {
      :bet(bets) => took_wager(pot, before, bets[row], 2 * earlier.exposed())
      :answer(calls) => took_answer(pot, before, :you, calls[row])
      else => pot == before
    }
  }
}

// The rival bets as you do, and if its bet is the lower, it calls or folds at once.
spec fn took_wager(later: Pot, earlier: Pot, yours: Int, limit: Int) -> Bool {
  if earlier.standing is :folded_by(_) { return later == earlier }
  rivals = later.rival_bet
  if rivals >= yours {
    return rivals <= limit and took_bets(later, earlier, yours, rivals)
  }

  later.your_bet == yours and match later.standing {
    :level => later.stake == earlier.stake + yours
    :folded_by(:rival) => later.stake == earlier.stake + rivals
    else => false
  }
}
