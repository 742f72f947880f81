// The rivals all read the cards equally well, and differ in what they do about it.

// Each is a percentage. A rival bets the limit on a row that it expects to win `confident` of the
// time, bets on `bluffs` of its poor rows, and checks `traps` of its good ones. When it's outbid by
// the limit, it takes `respect` off its chance of winning.
pub table Rival | confident: Int | bluffs: Int | traps: Int | respect: Int {
  dex           | 55             | 40          | 0          | 0
  prudence      | 85             | 0           | 0          | 35
  odile         | 66             | 15          | 10         | 15
}

pub fn Rival.title(self) -> Str {
  match self {
    :dex => "Dex"
    :prudence => "Prudence"
    :odile => "Odile"
  }
}
