// A lane has both sides' cards for one row, and its pot between them. The table and a look back
// each fill it in their own way.
import ../rules/hand { Hand }
import ../rules/layout { Row, row_names }
import ../rules/pots { Pot, Side }
import ./pot { PotTotal }

// It's tinted for its `taker`, who has won the pot. `middle` goes with the pot.
pub view Lane(
  row: Row,
  pot: Pot,
  taker: Side?,
  is_past: Bool = false,
  yours: view(),
  middle: view(),
  rivals: view(),
) {
  <section
    class="lane"
    class.past={is_past}
    class.is-yours={taker == :you}
    class.is-rivals={taker == :rival}
    aria-label="{row_names[row]} row"
  >
    yours()
    <div class="middle">
      <PotTotal pot={pot} row={row}/>
      middle()
    </div>
    rivals()
  </section>
}

// One side's five slots, above the name of the hand that they make.
pub view CardRow(
  side: Side,
  owner: Str,
  name: Str,
  is_greyed: Bool = false,
  children: view(),
  ...p,
) {
  <div class={if side == :you { "yours" } else { "rivals" }}>
    <div class="slots" class.beaten={is_greyed}>children()</div>
    <p class="holding" data-owner={owner} ...>{name}</p>
  </div>
}

// Only a row that has lost at the showdown is greyed, so a folded one isn't until then.
pub fn is_beaten(hand: Hand, side: Side, row: Row) -> Bool {
  hand.phase == :showdown and hand.taker(row) == side.other()
}
