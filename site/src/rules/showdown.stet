// Who takes a row's pot.
import json { Json }
import ./pots { Chips, Pot, Side }
import ./ranking { Strength }

// If there's no winner, the pot is split.
pub data Outcome { winner: Side?, is_by_fold: Bool, stake: Chips }
pub Outcome is Json

pub fn settle(pot: Pot, yours: Strength, rivals: Strength) -> Outcome {
  claim result.stake == pot.stake
  claim if pot.standing is :folded_by(side) {
    result.winner is not none and result.winner != side
  } else {
    (result.winner == :you) == (yours.score() > rivals.score())
      and (result.winner == :rival) == (rivals.score() > yours.score())
  }

  winner: Side? = match pot.standing {
    :folded_by(side) => side.other()
    _ if yours.score() > rivals.score() => :you
    _ if yours.score() < rivals.score() => :rival
    else => none
  }

  Outcome { winner, is_by_fold: not pot.is_open(), stake: pot.stake }
}

// What you gain on the row, which is negative for a loss.
pub fn Outcome.gain(self) -> Int {
  winner = @winner else return 0
  if winner == :you { @stake } else { -Int(@stake) }
}

pub fn total_gain(outcomes: [Outcome; 3]) -> Int {
  claim result == outcomes[0].gain() + outcomes[1].gain() + outcomes[2].gain()

  outcomes.sum(outcome => outcome.gain())
}
