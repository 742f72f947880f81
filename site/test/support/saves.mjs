// The parts of a saved match, as the page writes them.
const suits = { s: "spades", h: "hearts", c: "clubs", d: "diamonds" }

function layoutOf(text, exposed) {
  const words = text.split(/ +/)
  const slots = words.map(([rank, suit]) => rank === "-" ? null : { rank: "23456789TJQKA".indexOf(rank) + 2, suit: suits[suit] })
  return { slots, gap: words.indexOf("--"), exposed }
}

// A hand that began with even stacks, and has only the antes in its pots. "--" is the gap.
export function handOf(yours, rivals, phase = "arranging", exposed = 0) {
  const rows = [5, 3, 2].map(stake => ({ stake, your_bet: 0, rival_bet: 0, standing: "level" }))
  return { yours: layoutOf(yours, exposed), rivals: layoutOf(rivals, exposed), pots: { rows, your_start: 100 }, phase }
}
