// How often each category turns up in rows that someone has arranged, and not just been dealt.
import ../rules/ranking { Category, Strength }

// Each list has a number for each category, from high card up to straight flush.
pub const four_card_hands = [177_408, 82_368, 2_772, 2_860, 2_808, 2_496, 0, 0, 0, 13, 0]

// These are rough percentages of the full rows and the short rows that `best_split` makes.
const full_rows = [4.0, 6.0, 2.0, 5.0, 10.0, 2.0, 18.0, 28.0, 23.0, 1.4, 0.6]
const short_rows = [32.0, 30.0, 7.0, 11.0, 14.0, 5.0, 0.0, 0.0, 0.0, 1.0, 0.0]

// These are how many of all the possible hands there are.
const five_card_hands = [
  1_150_080, 1_047_552, 92_208, 110_940, 123_552, 54_912, 10_200, 5_108, 3_744, 624, 40,
]

// The chance that a row of this strength beats an arranged row of which nothing is known.
pub fn blind_chance(strength: Strength) -> F64 {
  category = Int(strength.category)

  // Most hands in a category are led by a high rank, so a middling one beats only a few of them.
  height = F64(strength.ranks[0]) / 15.0
  var chance = share(category) * height * height
  for weaker in 0..category { chance += share(weaker) }
  chance
}

// Two rows of every three are full.
fn share(category: Int) -> F64 { (2.0 * full_rows[category] + short_rows[category]) / 300.0 }

// How likely an arranged row is to be one particular hand of this category.
pub fn likelihood(category: Category, is_short: Bool) -> F64 {
  i = Int(category)
  if is_short {
    short_rows[i] / F64(four_card_hands[i])
  } else {
    full_rows[i] / F64(five_card_hands[i])
  }
}
