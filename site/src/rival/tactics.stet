// How a rival bets, calls and slides. Every decision is made from a Sight, which has only its own
// cards and the exposed ones.
import random { Rng }
import ../rules/hand { Calls, table_limit }
import ../rules/layout { Layout, Slot, column_of, is_legal_slide }
import ../rules/pots { Bets, Chips }
import ../rules/sight { Sight }
import ./characters { Rival }
import ./reading { Reading, read_row }

// A slide, or none, and the chance of winning each row after it.
data Plan { slide: Slot?, chances: List<F64> }

// Finds the slide that should win the most chips. It leaves the gap alone if none would do better.
fn best_plan(sight: Sight) -> Plan {
  claim is_legal_slide(sight.own, result.slide)

  readings = List.filled_by(3, row => read_row(sight, row))
  var best = plan_for(sight.own, none, readings)
  for from in 0..15 {
    if not sight.own.can_slide(from) { continue }
    plan = plan_for(sight.own, from, readings)
    if plan.worth(sight) > best.worth(sight) { best = plan }
  }

  best
}

fn plan_for(own: Layout, slide: Slot?, readings: [Reading]) -> Plan {
  var layout = own
  if slide is some(from) { layout.slide(from) }
  Plan { slide, chances: List.filled_by(3, row => readings[row].chance_for(layout.strength(row))) }
}

// A folded row is worth nothing more to either side, so its hidden cards are spares.
fn Plan.worth(self, sight: Sight) -> F64 {
  var chips = 0.0
  for row, pot in sight.pots.rows {
    if pot.is_open() { chips += @chances[row] * F64(pot.total()) }
  }

  chips
}

// A slide is put off until its card is about to be exposed, which gives away the least.
pub fn choose_slide(sight: Sight) -> Slot? {
  claim is_legal_slide(sight.own, result)

  from = try best_plan(sight).slide
  if column_of(from) == sight.own.exposed { from } else { none }
}

// `whim` seeds the rival's bluffs. It has nothing to do with the shuffle.
pub fn choose_bets(rival: Rival, sight: Sight, whim: Int) -> Bets {
  claim every bet in result { bet <= sight.bet_limit }

  var rng = random.new(whim)
  var bets: Bets = [0; 3]
  for row, chance in best_plan(sight).chances {
    bets[row] = bet_for(rival, chance * 100.0, sight.bet_limit, edit rng)
  }

  bets
}

fn bet_for(rival: Rival, percent: F64, limit: Chips, edit rng: Rng) -> Chips {
  roll = rng.below(100)
  if percent >= F64(rival.confident) {
    return if roll < rival.traps { 0 } else { limit }
  }

  if percent >= F64(rival.confident - 12) { return limit / 2 }
  if roll < rival.bluffs { limit } else { 0 }
}

// Calls a row when the pot offers good enough odds.
pub fn choose_calls(rival: Rival, sight: Sight) -> Calls {
  var calls = [false; 3]
  for row, chance in best_plan(sight).chances {
    pot = sight.pots.rows[row]
    price = F64(pot.to_call()) / F64(pot.total() + pot.to_call())
    pressure = F64(pot.to_call()) / F64(table_limit(sight.own.exposed))
    calls[row] = chance - pressure * F64(rival.respect) / 100.0 >= price
  }

  calls
}
