// The drawings of a card. Whatever holds one gives it a name for screen readers.
import ../rules/cards { Card, Suit }

// Each suit has its own color, which makes flushes easy to spot.
pub view CardFace(card: Card) {
  <svg class="face {card.suit.name}" viewBox="0 0 100 140" aria-hidden="true">
    <rect class="paper" x="0.5" y="0.5" width="99" height="139" rx="9"/>
    <text x="9" y="41">{card.index()}</text>
    <g transform="translate(78 25) scale(1.15)"><Pip suit={card.suit}/></g>
    if headwear(card.rank) is some(outline) {
      <path class="headwear" transform="translate(50 74)" d={outline}/>
      <g transform="translate(50 103) scale(2.5)"><Pip suit={card.suit}/></g>
    } else {
      <g transform="translate(50 92) scale(3)"><Pip suit={card.suit}/></g>
    }
  </svg>
}

// The jack wears a cap, the queen a tiara and the king a crown.
table headwear(rank: Int) -> Literal? {
  11   => "M-17 0Q-21-14-3-14Q3-24 19-22Q16-15 9-12Q19-9 17 0Z"
  12   => "M-16 0L-23-14Q-13-7-12-19Q-5-8 0-23Q5-8 12-19Q13-7 23-14L16 0Z"
  13   => "M-19 0L-22-21L-10-11L0-24L10-11L22-21L19 0Z"
  else => none
}

// A pip is 20 units across, and centered on the origin.
view Pip(suit: Suit) {
  match suit {
    :spades => <path d="M0-10C3-6 9-3 9 2A4.3 4.3 0 0 1 1.2 4.5Q1.5 8 4 10H-4Q-1.5 8-1.2 4.5A4.3 4.3 0 0 1-9 2C-9-3-3-6 0-10Z"/>
    :hearts => <path d="M0 10C-3 5-9.5 1-9.5-4.5A4.8 4.8 0 0 1 0-5.2A4.8 4.8 0 0 1 9.5-4.5C9.5 1 3 5 0 10Z"/>
    :diamonds => <path d="M0-10.5Q3.5-4.5 8.5 0Q3.5 4.5 0 10.5Q-3.5 4.5-8.5 0Q-3.5-4.5 0-10.5Z"/>
    :clubs => {
      <circle cy="-5.2" r="4.6"/>
      <circle cx="-5.1" cy="2" r="4.6"/>
      <circle cx="5.1" cy="2" r="4.6"/>
      <path d="M-2-2H2L1 3Q1.5 8 4 10H-4Q-1.5 8-1 3Z"/>
    }
  }
}

// The back shows the game itself: three rows of five, with one missing.
pub view CardBack() {
  <svg class="back" viewBox="0 0 100 140" aria-hidden="true">
    <rect class="paper" x="0.5" y="0.5" width="99" height="139" rx="9"/>
    <rect class="field" x="5" y="5" width="90" height="130" rx="6"/>
    <path
      class="trim"
      d="M20 12H80L88 20V120L80 128H20L12 120V20ZM50 22L56 31L50 40L44 31ZM50 100L56 109L50 118L44 109Z"
    />
    <path class="tiles" d="M26.5 56H74M26.5 70H74M26.5 84H64"/>
  </svg>
}

pub view GapMark() {
  <svg class="gap" viewBox="0 0 100 140" aria-hidden="true">
    <rect x="2" y="2" width="96" height="136" rx="9"/>
    <text x="50" y="77">"gap"</text>
  </svg>
}
