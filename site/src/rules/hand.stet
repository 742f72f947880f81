// One hand, from the deal to the showdown.
import json { Json }
import ./layout {
  Exposed, Layout, Row, Slot, Slots, follows, has_slid, is_legal_slide, is_reordering,
  slide_between,
}
import ./pots { Bets, Pots, Side, all_chips, antes, took_answer, took_bets }
import ./ranking { strength_of }
import ./showdown { Outcome, settle, total_gain }
import ./sight { Sight, faces_of }

pub type Phase = arranging | betting | answering | sliding | showdown
pub type Refusal = out_of_turn | over_the_limit | cannot_slide

// Whether to call each row, if it's waiting for an answer.
pub type Calls = [Bool; 3]

// The layouts are private, so the only way for other modules to see a card is by `sight`.
pub type Hand { yours: Layout, rivals: Layout, pub readonly pots: Pots, pub readonly phase: Phase }
  claim share_no_card(@yours, @rivals)
  claim @yours.exposed == @rivals.exposed
  claim (@phase == :arranging) == (@yours.exposed == 0)
  claim (@phase == :showdown) == (@yours.exposed == 5)
  claim (@phase == :answering) == @pots.is_waiting()
  claim @phase == :showdown or @pots.rows.any(pot => pot.is_open())
  // No row costs more than its ante and the limits of the wagers so far, which are 2, 4, 6 and 8.
  claim every row in 0..3 {
    @pots.rows[row].stake + @pots.rows[row].to_call()
      <= antes[row] + most_wagered(@yours.exposed, @phase)
  }
  claim every pub method { @pots.your_start == old @pots.your_start }
  claim every pub method { continues(self, old self) }
  claim every pub method {
    if fails { self == old self }
  }

pub Hand is Json

pub fn share_no_card(a: Layout, b: Layout) -> Bool {
  a.slots.all(content => content is none or not b.slots.has(content))
}

table most_wagered(exposed: Exposed, phase: Phase) -> Int {
  0 | _        => 0
  1 | :betting => 0
  1 | _        => 2
  2 | :betting => 2
  2 | _        => 6
  3 | :betting => 6
  3 | _        => 12
  4 | :betting => 12
  _ | _        => 20
}

pub fn Hand.new(yours: Layout, rivals: Layout, pots: Pots) -> Hand {
  require share_no_card(yours, rivals)
  require yours.exposed == 0 and rivals.exposed == 0 and pots.holds_only_antes()

  Hand { yours, rivals, pots, phase: :arranging }
}

// Both sides still have the same cards, and none that was exposed has moved.
pub spec fn continues(later: Hand, earlier: Hand) -> Bool {
  follows(later.yours, earlier.yours) and follows(later.rivals, earlier.rivals)
}

// Claims may look at a side's hidden cards, though code can't.
pub spec fn Hand.layout(self, side: Side) -> Layout {
  if side == :you { @yours } else { @rivals }
}

pub spec fn moves_no_card(later: Hand, earlier: Hand) -> Bool {
  later.yours.slots == earlier.yours.slots and later.rivals.slots == earlier.rivals.slots
}

pub fn Hand.exposed(self) -> Exposed { @yours.exposed }

pub fn table_limit(exposed: Exposed) -> Int { 2 * exposed }

// The most that may be bet on one row. It rises with each column, unless a stack is running low.
pub fn Hand.bet_limit(self) -> Int { min(table_limit(@exposed()), @pots.affordable_bet()) }

// A bet is at most 2 for each exposed column, and either side could pay it on every open row.
pub spec fn are_within_limit(bets: Bets, hand: Hand) -> Bool {
  open_rows = hand.pots.rows.count(pot => pot.standing is not :folded_by(_))
  every bet in bets {
    bet <= 2 * hand.exposed() and every side: Side { bet * open_rows <= hand.pots.stack(side) }
  }
}

pub fn Hand.sight(self, side: Side) -> Sight {
  claim result.own == @layout(side) and result.opposite == faces_of(@layout(side.other()))

  (own, other) = if side == :you { (@yours, @rivals) } else { (@rivals, @yours) }
  Sight { own, opposite: faces_of(other), pots: @pots, bet_limit: @bet_limit() }
}

// The two hands differ in nothing but what you have face down, which may include your gap.
pub spec fn differ_only_in_your_secrets(a: Hand, b: Hand) -> Bool {
  a.rivals == b.rivals and a.pots == b.pots and a.phase == b.phase and every slot in 0..15 {
    if slot % 5 < a.yours.exposed { a.yours.slots[slot] == b.yours.slots[slot] }
  }
}

pub proof fn rival_sees_no_secrets(a: Hand, b: Hand) {
  require differ_only_in_your_secrets(a, b)
  claim a.sight(:rival) == b.sight(:rival)
}

// The two hands differ in nothing but what either side has face down.
pub spec fn differ_only_in_secrets(a: Hand, b: Hand) -> Bool {
  a.pots == b.pots
    and a.phase == b.phase
    and a.yours.exposed == b.yours.exposed
    and every slot in 0..15 {
      if slot % 5 < a.yours.exposed {
        a.yours.slots[slot] == b.yours.slots[slot] and a.rivals.slots[slot] == b.rivals.slots[slot]
      }
    }
}

pub proof fn table_shows_no_secrets(a: Hand, b: Hand) {
  require differ_only_in_secrets(a, b)
  claim a.sight(:you).opposite == b.sight(:you).opposite
  claim a.sight(:rival).opposite == b.sight(:rival).opposite
  claim if a.phase == :showdown { a == b }
}

pub fn Hand.arrange(edit self, wanted: Slots) {
  claim succeeds == (old @phase == :arranging)
  claim @rivals == old @rivals and @pots == old @pots and @exposed() == old @exposed()
  claim if succeeds and is_reordering(wanted, old @yours.slots) { @yours.slots == wanted }

  if @phase != :arranging { fail Refusal.out_of_turn }
  @yours.arrange(wanted)
}

pub fn Hand.lock_in(edit self) {
  claim succeeds == (old @phase == :arranging)
  claim moves_no_card(self, old self) and @pots == old @pots
  claim if succeeds { @exposed() == 1 and @phase == :betting }

  if @phase != :arranging { fail Refusal.out_of_turn }
  @turn_column()
}

pub fn Hand.bet(edit self, yours: Bets, rivals: Bets) {
  claim succeeds
    == (old @phase == :betting
      and are_within_limit(yours, old self)
      and are_within_limit(rivals, old self))
  claim moves_no_card(self, old self) and @exposed() == old @exposed()
  claim if succeeds { @phase is :answering | :sliding }
  claim if succeeds {
    every row in 0..3 {
      took_bets(@pots.rows[row], (old @pots).rows[row], yours[row], rivals[row])
    }
  }

  if @phase != :betting { fail Refusal.out_of_turn }
  limit = @bet_limit()
  if yours.any(bet => bet > limit) or rivals.any(bet => bet > limit) { fail Refusal.over_the_limit }
  @pots.bet(yours, rivals)
  @phase = if @pots.is_waiting() { :answering } else { :sliding }
}

// A wager turns no column, unless it leaves every row folded, which ends the hand.
pub spec fn ends_wager(later: Hand, earlier: Hand) -> Bool {
  if every pot in later.pots.rows { pot.standing is :folded_by(_) } {
    later.phase == :showdown
  } else {
    later.exposed() == earlier.exposed() and later.phase is :answering | :sliding
  }
}

pub fn Hand.answer(edit self, side: Side, calls: Calls) {
  claim succeeds == old @is_waiting_for(side)
  claim moves_no_card(self, old self)
  claim if succeeds { ends_wager(self, old self) }
  claim every row in 0..3 {
    took_answer(@pots.rows[row], (old @pots).rows[row], side, calls[row])
  }

  if not @is_waiting_for(side) { fail Refusal.out_of_turn }
  for row in 0..3 { @pots.answer(side, row, calls[row]) }
  if @pots.is_waiting() { return }
  if @pots.rows.any(pot => pot.is_open()) {
    @phase = :sliding
  } else {
    // With every row folded, there's nothing left to play for.
    @yours.expose(5)
    @rivals.expose(5)
    @phase = :showdown
  }
}

pub fn Hand.is_waiting_for(self, side: Side) -> Bool {
  @pots.rows.any(pot => pot.standing == :waiting_for(side))
}

// Each side slides one card or none, and then the next column is exposed.
pub fn Hand.slide(edit self, yours: Slot?, rivals: Slot?) {
  claim succeeds
    == (old @phase == :sliding
      and is_legal_slide(old @yours, yours)
      and is_legal_slide(old @rivals, rivals))
  claim if succeeds {
    has_slid(@yours, old @yours, yours) and has_slid(@rivals, old @rivals, rivals)
  }

  claim if succeeds { slide_between(@rivals, old @rivals) == rivals }
  claim if succeeds {
    @exposed() == old @exposed() + 1 and @phase is :betting | :showdown
  }

  claim @pots == old @pots

  if @phase != :sliding { fail Refusal.out_of_turn }
  if not allows(@yours, yours) or not allows(@rivals, rivals) { fail Refusal.cannot_slide }
  if yours is some(from) { @yours.slide(from) }
  if rivals is some(from) { @rivals.slide(from) }
  @turn_column()
}

fn allows(layout: Layout, slide: Slot?) -> Bool {
  if slide is some(from) { layout.can_slide(from) } else { true }
}

// The fifth column leaves nothing to wager on, so turning it is the showdown.
fn Hand.turn_column(edit self) {
  proved require @phase is :arranging | :sliding

  columns = @exposed() + 1
  @yours.expose(columns)
  @rivals.expose(columns)
  @phase = if columns == 5 { :showdown } else { :betting }
}

// The score of the four or five cards that a side has in a row.
spec fn Hand.score(self, side: Side, row: Row) -> Int {
  opaque

  strength_of(@layout(side).slots[5 * row..5 * row + 5].filter_map(content => content)).score()
}

// A side wins a row that the other has folded, or that nobody has if its cards are the better.
pub spec fn Hand.is_won_by(self, side: Side, row: Row) -> Bool {
  if @pots.rows[row].standing is :folded_by(folder) { return folder != side }
  @score(side, row) > @score(side.other(), row)
}

// The winner takes a row's whole pot, and a tie halves it.
pub spec fn Hand.winnings(self, side: Side, row: Row) -> Int {
  opaque

  pot = @pots.rows[row].total()
  if @is_won_by(side, row) { pot } else if @is_won_by(side.other(), row) { 0 } else { pot / 2 }
}

spec fn Hand.is_settled_by(self, outcome: Outcome, row: Row) -> Bool {
  pot = @pots.rows[row]
  outcome.stake == pot.stake
    and (outcome.winner == :you) == @is_won_by(:you, row)
    and (outcome.winner == :rival) == @is_won_by(:rival, row)
    and @winnings(:you, row) == pot.paid_by(:you) + outcome.gain()
    and @winnings(:rival, row) == pot.paid_by(:rival) - outcome.gain()
}

// This is none until the showdown, since it would give away hidden cards.
pub fn Hand.outcomes(self) -> [Outcome; 3]? {
  claim never panics
  claim (result is none) == (@phase != :showdown)
  claim if result is some(outcomes) {
    every row in 0..3 { @is_settled_by(outcomes[row], row) }
  }

  claim if result is some(outcomes) { 0 <= @pots.your_start + total_gain(outcomes) <= all_chips }

  if @phase != :showdown { return none }
  prove @pots.rows[0].stake + @pots.rows[1].stake + @pots.rows[2].stake
    <= min(@pots.your_start, all_chips - @pots.your_start)
  [@outcome(0), @outcome(1), @outcome(2)]
}

fn Hand.outcome(self, row: Row) -> Outcome {
  proved require @phase == :showdown
  claim @is_settled_by(result, row)

  settle(@pots.rows[row], @yours.strength(row), @rivals.strength(row))
}

// The chips in front of a side, to which the pots are added at the showdown.
pub fn Hand.stack(self, side: Side) -> Int {
  outcomes = @outcomes() else return @pots.stack(side)
  yours = @pots.your_start + total_gain(outcomes)
  if side == :you { yours } else { all_chips - yours }
}

// The side that a row's pot goes to, once a fold or the showdown has decided it.
pub fn Hand.taker(self, row: Row) -> Side? {
  spec is_decided = @phase == :showdown or not @pots.rows[row].is_open()
  claim every side: Side { (result == side) == (is_decided and @is_won_by(side, row)) }

  if @pots.rows[row].standing is :folded_by(side) { return side.other() }
  (try @outcomes())[row].winner
}
