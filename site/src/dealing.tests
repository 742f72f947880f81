test "each card is about as likely to be dealt to each place" {
  var counts = List.filled(28 * 52, 0)
  for seed in 0..52 * 400 {
    for place, card in shuffled(seed) {
      counts[place * 52 + (deck.find(card) else panic("it isn't in the deck"))] += 1
    }
  }

  // That's five standard deviations each way.
  expect counts.all(count => 300 <= count <= 500)
}

test "the whim changes how the rival's cards lie, and not which cards either side has" {
  (a, b) = (deal(100, Seeds { shuffle: 7, whim: 1 }), deal(100, Seeds { shuffle: 7, whim: 2 }))
  expect a.sight(:you).own == b.sight(:you).own
  (first, second) = (a.sight(:rival).own, b.sight(:rival).own)
  expect first != second and first.cards().all(card => second.slots.has(card))
}

test "the rival's cards lie just as it asked" {
  (cards, whim) = (shuffled(7)[14..], each(0..4))
  var rng = random.new(whim)
  expect rival_layout(cards, whim).slots == disguised_slots(cards, edit rng)
}
