// The three rows' pots. Both sides bet at once, and whoever bet less on a row has to call or fold
// it.
import json { Json }
import ./layout { Row }

pub type Side = you | rival

pub fn Side.other(self) -> Side {
  claim result != self

  if self == :you { :rival } else { :you }
}

pub const starting_chips = 100
pub const all_chips = 2 * starting_chips

pub type Chips = Int where 0 <= it <= all_chips

// What each side pays into each row's pot before a hand.
pub const antes: [Chips; 3] = [5, 3, 2]
pub const total_ante = antes.sum(ante => Int(ante))

// One side's bet on each row.
pub type Bets = [Chips; 3]

pub type Standing = level | waiting_for(Side) | folded_by(Side)

// Each side has paid `stake`. The bets are those of the latest wager, and what one of them has over
// the other only joins the stake if it's called.
pub data Pot {
  stake: Chips,
  your_bet: Chips = 0,
  rival_bet: Chips = 0,
  standing: Standing = :level,
}

pub fn Pot.is_open(self) -> Bool { @standing is not :folded_by(_) }

pub fn Pot.to_call(self) -> Int {
  if @standing is :waiting_for(_) { (Int(@your_bet) - @rival_bet).abs() } else { 0 }
}

pub fn Pot.paid_by(self, side: Side) -> Int {
  if @standing == :waiting_for(side) { @stake } else { @stake + @to_call() }
}

pub fn Pot.total(self) -> Int { @paid_by(:you) + @paid_by(:rival) }

fn staked_if_called(rows: [Pot; 3]) -> Int { rows.sum(pot => pot.stake + pot.to_call()) }

// `your_start` is what you had before the antes. The rival had the rest.
pub type Pots { pub readonly rows: [Pot; 3], pub readonly your_start: Chips }
  // Each side can afford to call everything, so nobody is ever forced to fold.
  claim staked_if_called(@rows) <= min(@your_start, all_chips - @your_start)
  claim every method { @your_start == old @your_start }

pub Pots is Json

pub fn can_both_ante(your_chips: Int) -> Bool { total_ante <= your_chips <= all_chips - total_ante }

pub fn Pots.new(your_start: Chips) -> Pots {
  require can_both_ante(your_start)

  Pots {
    rows: [Pot { stake: antes[0] }, Pot { stake: antes[1] }, Pot { stake: antes[2] }],
    your_start,
  }
}

pub fn Pots.holds_only_antes(self) -> Bool {
  every row in 0..3 { @rows[row] == (Pot { stake: antes[row] }) }
}

// The chips that a side hasn't put in a pot.
pub fn Pots.stack(self, side: Side) -> Int {
  spec paid = @rows[0].paid_by(side) + @rows[1].paid_by(side) + @rows[2].paid_by(side)
  claim result + paid == if side == :you { @your_start } else { 200 - @your_start }

  start = if side == :you { @your_start } else { all_chips - @your_start }
  start - @rows.sum(pot => pot.paid_by(side))
}

pub proof fn chips_add_up(pots: Pots) {
  claim pots.stack(:you) >= 0 and pots.stack(:rival) >= 0
  claim pots.stack(:you) + pots.stack(:rival) + pots.rows.sum(pot => pot.total()) == all_chips
}

pub fn Pots.is_waiting(self) -> Bool { @rows.any(pot => pot.standing is :waiting_for(_)) }

// The largest bet that the shorter stack could call on every open row.
pub fn Pots.affordable_bet(self) -> Int {
  open_rows = @rows.count(pot => pot.is_open())
  if open_rows == 0 { 0 } else { min(@stack(:you), @stack(:rival)) / open_rows }
}

// Each side has put its bet in the pot, and the lower has to answer. A folded row takes no bets.
pub spec fn took_bets(later: Pot, earlier: Pot, yours: Int, rivals: Int) -> Bool {
  if earlier.standing is :folded_by(_) { return later == earlier }
  later.your_bet == yours
    and later.rival_bet == rivals
    and later.paid_by(:you) == earlier.stake + yours
    and later.paid_by(:rival) == earlier.stake + rivals
    and (later.standing == :waiting_for(:you)) == (yours < rivals)
    and (later.standing == :waiting_for(:rival)) == (rivals < yours)
    and (later.standing == :level) == (yours == rivals)
}

// A call matches what the other side has paid, and a fold hands back what wasn't matched.
pub spec fn took_answer(later: Pot, earlier: Pot, side: Side, calls: Bool) -> Bool {
  if earlier.standing != :waiting_for(side) { return later == earlier }
  later.your_bet == earlier.your_bet
    and later.rival_bet == earlier.rival_bet
    and if calls {
      later.standing == :level and later.stake == earlier.paid_by(side.other())
    } else {
      later.standing == :folded_by(side) and later.stake == earlier.paid_by(side)
    }
}

pub fn Pots.bet(edit self, yours: Bets, rivals: Bets) {
  proved require not @is_waiting()
  proved require yours.all(bet => bet <= @affordable_bet())
    and rivals.all(bet => bet <= @affordable_bet())
  claim every row in 0..3 {
    took_bets(@rows[row], (old @rows)[row], yours[row], rivals[row])
  }

  @rows = [
    @rows[0].after_bets(yours[0], rivals[0]),
    @rows[1].after_bets(yours[1], rivals[1]),
    @rows[2].after_bets(yours[2], rivals[2]),
  ]
}

fn Pot.after_bets(self, your_bet: Chips, rival_bet: Chips) -> Pot {
  if not @is_open() { return self }
  lower: Side = if your_bet < rival_bet { :you } else { :rival }
  standing: Standing = if your_bet == rival_bet { :level } else { :waiting_for(lower) }
  Pot { stake: @stake + min(your_bet, rival_bet), your_bet, rival_bet, standing }
}

pub fn Pots.answer(edit self, side: Side, row: Row, calls: Bool) {
  claim took_answer(@rows[row], old @rows[row], side, calls)
  claim every other in 0..3 { other == row or @rows[other] == (old @rows)[other] }

  pot = @rows[row]
  if pot.standing != :waiting_for(side) { return }
  @rows[row] = if calls {
    Pot { ..pot, stake: pot.stake + pot.to_call(), standing: :level }
  } else {
    Pot { ..pot, standing: :folded_by(side) }
  }
}
