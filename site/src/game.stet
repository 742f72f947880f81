// A match against one rival. This is where your steps meet the rival's.
import json { Json }
import ./dealing { Seeds, deal, is_dealt }
import ./rival/characters { Rival }
import ./rival/tactics { choose_bets, choose_calls, choose_slide }
import ./rules/hand {
  Calls, Hand, Refusal, continues, differ_only_in_your_secrets, rival_sees_no_secrets,
}
import ./rules/history { History, ends_with, is_kept, keep, leads_to }
import ./rules/layout { Slot }
import ./rules/pots { Bets, Side, all_chips, can_both_ante, starting_chips, took_answer }
import ./rules/showdown { Outcome, total_gain }
import ./rules/steps { Step, is_legal, moves_cards, moves_chips }

part fair_play

pub const hands_in_match = 5

pub type Game {
  pub readonly rival: Rival,
  pub readonly hand: Hand,
  earlier_hands: List<[Outcome; 3]> = [],
  // One for each hand. They hold hidden cards, so other modules see them only by `history`.
  histories: [History; hands_in_match] = [[], [], [], [], []],
}
  claim @earlier_hands.size < hands_in_match
  // Chips change hands only by the outcomes of rows.
  claim @hand.pots.your_start == starting_chips + @earlier_hands.sum(total_gain)
  // The rival answers within your step, so the next move is always yours.
  claim not @hand.is_waiting_for(:rival)
  // A history is played for the chips that the hands before it left, and ends with what was paid.
  // allow(slow-guard): there are at most five hands.
  claim every i in 0..=@earlier_hands.size {
    if @histories[i].last() is some(last) {
      last.pots.your_start == starting_chips + @earlier_hands[..i].sum(total_gain)
    }
  }
  claim every i in 0..@earlier_hands.size { ends_with(@histories[i], @earlier_hands[i]) }
  claim leads_to(@histories[@earlier_hands.size], @hand)
  claim every i in @earlier_hands.size + 1..hands_in_match { @histories[i].is_empty() }

pub Game is Json

pub spec fn is_new_match(game: Game, rival: Rival) -> Bool {
  game.rival == rival
    and game.earlier_hands.is_empty()
    and game.hand.phase == :arranging
    and game.hand.pots.holds_only_antes()
}

pub fn Game.new(rival: Rival, seeds: Seeds) -> Game {
  claim is_new_match(result, rival) and is_dealt(result.hand, seeds)

  Game { rival, hand: deal(starting_chips, seeds) }
}

pub spec fn is_step(step: Step, later: Game, earlier: Game) -> Bool {
  continues(later.hand, earlier.hand)
    and moves_cards(step, later.hand, earlier.hand)
    and moves_chips(step, later.hand, earlier.hand)
    and later.rival == earlier.rival
    and later.earlier_hands == earlier.earlier_hands
    and every i in 0..hands_in_match {
      if i == earlier.earlier_hands.size {
        is_kept(later.histories[i], earlier.histories[i], step, later.hand)
      } else {
        later.histories[i] == earlier.histories[i]
      }
    }
}

// Takes your step, and whichever of the rival's go with it. `whim` seeds the rival's bluffs.
pub fn Game.play(edit self, step: Step, whim: Int) {
  claim succeeds == is_legal(step, old @hand)
  claim if succeeds { is_step(step, self, old self) } else { self == old self }
  claim if succeeds and step is :bet(bets) {
    after_bets(old self, bets, whim) returns outbid and has_answered(@hand, @rival, outbid)
  }

  // The rival is never handed your sight, by any route.
  claim before Hand.sight(side: side) { side == :rival }

  match step {
    :arrange(wanted) => @hand.arrange(wanted)
    :lock_in => @hand.lock_in()
    :bet(bets) => {
      @hand.bet(bets, rival_bets(@rival, @hand, whim))
      if @hand.is_waiting_for(:rival) { @hand.answer(:rival, rival_calls(@rival, @hand)) }
    }
    :answer(calls) => @hand.answer(:you, calls)
    :slide(from) => @hand.slide(from, rival_slide(@hand))
  }

  keep(edit @histories[@earlier_hands.size], step, @hand)
}

fn rival_bets(rival: Rival, hand: Hand, whim: Int) -> Bets {
  choose_bets(rival, hand.sight(:rival), whim)
}

fn rival_calls(rival: Rival, hand: Hand) -> Calls { choose_calls(rival, hand.sight(:rival)) }
fn rival_slide(hand: Hand) -> Slot? { choose_slide(hand.sight(:rival)) }

pub fn Game.hand_number(self) -> Int { @earlier_hands.size + 1 }

// The outcomes of every hand that has reached its showdown.
pub fn Game.results(self) -> List<[Outcome; 3]> {
  if @hand.outcomes() is some(latest) { @earlier_hands + [latest] } else { @earlier_hands }
}

// The history of the hand with this number. It's none until that hand's showdown, and it's none
// for good if the hand was locked in before histories were kept.
pub fn Game.history(self, number: Int) -> History? {
  spec finished = @earlier_hands.size + if @hand.phase == :showdown { 1 } else { 0 }
  claim (result is not none) == (1 <= number <= finished and @histories[number - 1].size > 0)
  claim if result is some(history) { history == @histories[number - 1] }

  // It ends at a showdown, with the outcomes and the chips that the match counts for that hand.
  claim if result is some(history) {
    history.last() is some(last)
      and last.outcomes() == @results()[number - 1]
      and last.stack(:you)
        == starting_chips
          + @earlier_hands[..number - 1].sum(total_gain)
          + total_gain(@results()[number - 1])
  }

  if not (1 <= number <= @results().size) or @histories[number - 1].is_empty() { return none }
  @histories[number - 1]
}

// The chips in front of a side, to which the pots are added at the showdown.
pub fn Game.stack(self, side: Side) -> Int {
  claim 0 <= result <= all_chips
  claim result
    == @hand.pots.stack(side)
      + if @hand.phase == :showdown {
        @hand.winnings(side, 0) + @hand.winnings(side, 1) + @hand.winnings(side, 2)
      } else {
        0
      }

  @hand.stack(side)
}

pub proof fn no_chip_is_made_or_lost(game: Game) {
  spec in_pots = if game.hand.phase == :showdown {
    0
  } else {
    game.hand.pots.rows.sum(pot => pot.total())
  }

  claim if game.stack(:you) returns yours { yours + game.stack(:rival) + in_pots == 200 }
}

pub proof fn no_hand_costs_over_seventy(game: Game) {
  claim if game.stack(:you) returns yours { (yours - game.hand.pots.your_start).abs() <= 70 }
}

pub fn Game.is_over(self) -> Bool {
  claim result
    == (@hand.phase == :showdown
      and (@earlier_hands.size == 4 or @stack(:you) < 10 or @stack(:rival) < 10))

  @hand.phase == :showdown and (@hand_number() == hands_in_match or not can_both_ante(@stack(:you)))
}

pub fn Game.leader(self) -> Side? {
  claim if @hand.phase == :showdown {
    every side: Side { (result == side) == (@stack(side) > @stack(side.other())) }
  }

  chips = @stack(:you)
  if chips == starting_chips { none } else if chips > starting_chips { :you } else { :rival }
}

// A new hand begins with the chips that the last one left.
pub spec fn is_next_hand(later: Game, earlier: Game) -> Bool {
  earlier.hand.phase == :showdown
    and later.hand.phase == :arranging
    and later.rival == earlier.rival
    and later.hand.pots.your_start == earlier.stack(:you)
    and later.hand.pots.holds_only_antes()
    and later.earlier_hands == earlier.results()
    and later.histories == earlier.histories
}

pub fn Game.deal_next(edit self, seeds: Seeds) {
  claim succeeds == (old @hand.phase == :showdown and not old @is_over())
  claim if succeeds { is_next_hand(self, old self) } else { self == old self }
  claim if succeeds { is_dealt(@hand, seeds) }

  outcomes = @hand.outcomes() else fail Refusal.out_of_turn
  if @is_over() { fail Refusal.out_of_turn }
  @hand = deal(@stack(:you), seeds)
  @earlier_hands.push(outcomes)
}
