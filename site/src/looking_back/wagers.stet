// What each side did on each row of a wager, and how that looks with every card face up.
import ../rules/layout { Row }
import ../rules/pots { Chips, Pot, Side }
import ./scene { Scene }

pub type Answer = called | folded
pub type Mark = from_behind | folded_better
pub data Play { bet: Chips, answer: Answer?, mark: Mark? }

// This is none for a row that was folded earlier, whose pot still has that wager's bets.
pub fn play_in(scene: Scene, side: Side, row: Row) -> Play? {
  spec pot = scene.after.pots.rows[row]
  claim (result is not none) == (scene.event == :wager and scene.before.pots.rows[row].is_open())
  claim if result is some(play) {
    play.bet == (if side == :you { pot.your_bet } else { pot.rival_bet })
      and (play.answer == :folded) == (pot.standing == :folded_by(side))
      and (play.answer == :called)
        == (play.bet < max(pot.your_bet, pot.rival_bet) and pot.standing != :folded_by(side))
      and (play.mark == :from_behind) == (play.bet > 0 and scene.is_stronger(side.other(), row))
      and (play.mark == :folded_better) == (play.answer == :folded and scene.is_stronger(side, row))
  }

  if scene.event != :wager or not scene.before.pots.rows[row].is_open() { return none }
  settled = scene.after.pots.rows[row]
  (bet, answer) = (bet_by(side, settled), answer_by(side, settled))
  mark: Mark? = match scene.leader(row) {
    some(leader) if leader != side and bet > 0 => :from_behind
    some(leader) if leader == side and answer == :folded => :folded_better
    else => none
  }

  Play { bet, answer, mark }
}

fn bet_by(side: Side, pot: Pot) -> Chips {
  if side == :you { pot.your_bet } else { pot.rival_bet }
}

fn answer_by(side: Side, pot: Pot) -> Answer? {
  if pot.standing == :folded_by(side) { return :folded }
  if bet_by(side, pot) < bet_by(side.other(), pot) { :called } else { none }
}
