// The notice that the rival has filled an exposed gap. That's easy to miss, since a column turns at
// the same moment.
import ./game { Game }
import ./rules/sight { Sight }
import ./wording { describe_filled_gap }

pub var text: Text? = none

pub fn show_if_gap_filled(game: Game, before: Sight) {
  if game.hand.sight(:you).card_in_gap_of(before) is some((card, row)) {
    @text = describe_filled_gap(card, row, game.rival)
  }
}

pub fn clear() { @text = none }
