// One hand, from the deal to the showdown.
import json { Json }
import ./layout { Exposed, Layout, Row, Slot, Slots, follows }
import ./pots { Bets, Pots, Side, all_chips }
import ./showdown { Outcome, settle, total_gain }
import ./sight { Sight, faces_of }

pub type Phase = arranging | betting | answering | sliding | showdown
pub type Refusal = out_of_turn | over_the_limit | cannot_slide

// Whether to call each row, if it's waiting for an answer.
pub type Calls = [Bool; 3]

// The layouts are private, so the only way for other modules to see a card is by `sight`.
pub type Hand { yours: Layout, rivals: Layout, pub readonly pots: Pots, pub readonly phase: Phase }
  claim share_no_card(@yours, @rivals)
  claim @yours.exposed == @rivals.exposed
  claim (@phase == :arranging) == (@yours.exposed == 0)
  claim (@phase == :showdown) == (@yours.exposed == 5)
  claim (@phase == :answering) == @pots.is_waiting()

pub Hand is Json

pub fn share_no_card(a: Layout, b: Layout) -> Bool {
  a.slots.all(content => content is none or not b.slots.has(content))
}

pub fn Hand.new(yours: Layout, rivals: Layout, pots: Pots) -> Hand {
  require share_no_card(yours, rivals)
  require yours.exposed == 0 and rivals.exposed == 0 and not pots.is_waiting()

  Hand { yours, rivals, pots, phase: :arranging }
}

// Both sides still have the same cards, and none that was exposed has moved.
pub spec fn continues(later: Hand, earlier: Hand) -> Bool {
  follows(later.yours, earlier.yours) and follows(later.rivals, earlier.rivals)
}

pub fn Hand.exposed(self) -> Exposed { @yours.exposed }

pub fn table_limit(exposed: Exposed) -> Int { 2 * exposed }

// The most that may be bet on one row. It rises with each column, unless a stack is running low.
pub fn Hand.bet_limit(self) -> Int { min(table_limit(@exposed()), @pots.affordable_bet()) }

pub fn Hand.sight(self, side: Side) -> Sight {
  (own, other) = if side == :you { (@yours, @rivals) } else { (@rivals, @yours) }
  Sight { own, opposite: faces_of(other), pots: @pots, bet_limit: @bet_limit() }
}

// The two hands differ in nothing but what you have face down, which may include your gap.
pub spec fn differ_only_in_your_secrets(a: Hand, b: Hand) -> Bool {
  a.rivals == b.rivals and a.pots == b.pots and a.phase == b.phase and every slot in 0..15 {
    if slot % 5 < a.yours.exposed { a.yours.slots[slot] == b.yours.slots[slot] }
  }
}

pub proof fn rival_sees_no_secrets(a: Hand, b: Hand) {
  require differ_only_in_your_secrets(a, b)
  claim a.sight(:rival) == b.sight(:rival)
}

pub fn Hand.arrange(edit self, wanted: Slots) {
  claim continues(self, old self)

  if @phase != :arranging { fail Refusal.out_of_turn }
  @yours.arrange(wanted)
}

pub fn Hand.lock_in(edit self) {
  claim continues(self, old self)

  if @phase != :arranging { fail Refusal.out_of_turn }
  @expose(1)
}

pub fn Hand.bet(edit self, yours: Bets, rivals: Bets) {
  claim continues(self, old self)

  if @phase != :betting { fail Refusal.out_of_turn }
  limit = @bet_limit()
  if yours.any(bet => bet > limit) or rivals.any(bet => bet > limit) { fail Refusal.over_the_limit }
  @pots.bet(yours, rivals)
  @phase = if @pots.is_waiting() { :answering } else { :sliding }
}

pub fn Hand.answer(edit self, side: Side, calls: Calls) {
  claim continues(self, old self)

  if not @is_waiting_for(side) { fail Refusal.out_of_turn }
  for row in 0..3 { @pots.answer(side, row, calls[row]) }
  if @pots.is_waiting() { return }
  @phase = :sliding

  // With every row folded, there's nothing left to play for.
  if not @pots.rows.any(pot => pot.is_open()) { @expose(5) }
}

pub fn Hand.is_waiting_for(self, side: Side) -> Bool {
  @pots.rows.any(pot => pot.standing == :waiting_for(side))
}

// Each side slides one card or none, and then the next column is exposed.
pub fn Hand.slide(edit self, yours: Slot?, rivals: Slot?) {
  claim continues(self, old self)

  if @phase != :sliding { fail Refusal.out_of_turn }
  if not allows(@yours, yours) or not allows(@rivals, rivals) { fail Refusal.cannot_slide }
  if yours is some(from) { @yours.slide(from) }
  if rivals is some(from) { @rivals.slide(from) }
  @expose(@exposed() + 1)
}

fn allows(layout: Layout, slide: Slot?) -> Bool {
  if slide is some(from) { layout.can_slide(from) } else { true }
}

// The fifth column leaves nothing to wager on, so turning it is the showdown.
fn Hand.expose(edit self, columns: Exposed) {
  proved require columns > @exposed() and not @pots.is_waiting()

  @yours.expose(columns)
  @rivals.expose(columns)
  @phase = if columns == 5 { :showdown } else { :betting }
}

// This is none until the showdown, since it would give away hidden cards.
pub fn Hand.outcomes(self) -> [Outcome; 3]? {
  claim (result is none) == (@phase != :showdown)
  claim if result is some(outcomes) { 0 <= @pots.your_start + total_gain(outcomes) <= all_chips }

  if @phase != :showdown { return none }
  [@outcome(0), @outcome(1), @outcome(2)]
}

fn Hand.outcome(self, row: Row) -> Outcome {
  claim result.stake == @pots.rows[row].stake

  settle(@pots.rows[row], @yours.strength(row), @rivals.strength(row))
}

// The side that a row's pot goes to, once a fold or the showdown has decided it.
pub fn Hand.taker(self, row: Row) -> Side? {
  if @pots.rows[row].standing is :folded_by(side) { return side.other() }
  (try @outcomes())[row].winner
}
