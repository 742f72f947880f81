// A row's pot, which lies between the two sides' cards.
import ../rules/layout { Row, row_names }
import ../rules/pots { Pot }

const chips_in_pile = 10

pub view PotTotal(pot: Pot, row: Row) {
  <div class="pot">
    <ChipPiles count={pot.total()}/>
    <p><small>"{row_names[row]} pot"</small><strong class="total">"{pot.total()}"</strong></p>
  </div>
}

// Draws every chip, in piles of ten.
view ChipPiles(count: Int) {
  width = count.ceil_div(chips_in_pile) * 17 + 13

  <svg viewBox="0 0 {width} 44" aria-hidden="true">
    for chip in 0..count {
      (pile, height) = (chip / chips_in_pile, chip % chips_in_pile)
      <g transform="translate({15 + pile * 17} {34 - height * 3})">
        <g class="coin pile-{pile % 3}">
          <path d="M-14 0V3A14 5.5 0 0 0 14 3V0Z"/>
          <ellipse rx="14" ry="5.5"/>
          <ellipse class="inlay" rx="10.5" ry="3.7"/>
        </g>
      </g>
    }
  </svg>
}
