test "the deck has 52 different cards" { expect deck.size == 52 and Set.of(deck).size == 52 }

test "cards are read, named and indexed" {
  cards = parse_cards("As Th 2c Qd")
  expect cards.map(card => card.name())
    == ["ace of spades", "ten of hearts", "two of clubs", "queen of diamonds"]
  expect parse_cards("9s Ts Js Qs Ks As").map(card => card.index())
    == ["9", "10", "J", "Q", "K", "A"]
  expect parse_card(each("", "A", "1s", "Ax", "10h")) is none
}

expect rank_plural(6) == "sixes" and rank_plural(13) == "kings"
