import test_tabs { css, open_tab, wait }
import ./rules/cards { parse_cards }
import ./rules/ranking { strength_of }
import ./rules/samples { checked_to, hand_of }
import ./table_helpers { drawn_rows, open_at, prompt, your_holdings }

with test_tabs

test "the ranking is published best first, with a gap wherever four cards will do" {
  tab = open_tab("/")
  tab.click("Ranking")
  expect tab.texts(css(".ranking b")) == [
    "Straight flush", "Four of a kind", "Full house", "Flush", "Straight", "Three of a kind",
    "Two pair", "Four-flush", "Four-straight", "Pair", "High card",
  ]
  expect tab.count(css(".ranking .gap")) == 7 and tab.count(css(".ranking .face")) == 48
}

test "the ranking says how a full house and a low ace are compared" {
  tab = open_tab("/")
  tab.click("Ranking")
  expect beats("3s 3h 3c 2d 2s", "2s 2h 2c Ad As")
  expect tab.has_text(css("dialog"), "In a full house, the three are compared before the pair.")
  expect beats("2s 3h 4c 5d", "As 2h 3c 4d")
  expect tab.has_text(css("dialog"), "An ace can end a run, or count as 1 to begin one.")
}

fn beats(a: Str, b: Str) -> Bool {
  strength_of(parse_cards(a)).score() > strength_of(parse_cards(b)).score()
}

test "reading the rules keeps your bets, and keys don't play the game behind them" {
  tab = open_at(checked_to(2, hand_of()))
  tab.click("Bet 4 on the top row")
  tab.press("?")
  expect tab.is_visible("A trick to try")
  tab.press("n")
  tab.click("Close")
  expect tab.is_visible("Bet 4")
}

test "the rules and the keys describe a look back" {
  tab = open_tab("/")
  tab.click("Rules")
  expect tab.texts(css("dialog h3")).has("Look back")
  tab.click("Keys")
  for words in ["In a look back", "Go to the previous moment", "Go to the next moment"] {
    expect tab.is_visible(words)
  }
}

test "the rules and the keys describe Undo" {
  tab = open_tab("/")
  tab.click("Rules")
  expect tab.texts(css("dialog h3")).has("Undo")
  tab.click("Keys")
  expect tab.is_visible("Undo your last move of the cards") and tab.is_visible("Undo it, as U does")
  expect tab.texts(css("kbd kbd")).has("U") and tab.texts(css("kbd kbd")).has("Z")
}

test "the number keys go round each row's bets" {
  tab = open_at(checked_to(3, hand_of()))
  for key in ["1", "1", "2", "3", "3", "3"] { tab.press(key) }
  expect tab.texts(css(".choices [aria-pressed=true]")) == ["6", "3", "Check"]
    and tab.is_visible("Bet 9")
}

test "a key does nothing to a folded row, or out of its turn" {
  var hand = checked_to(1, hand_of())
  hand.bet([0; 3], [2, 0, 0])
  tab = open_at(hand)
  for key in ["s", "1", "n", "2", "n", "1"] {
    tab.press(key)
    wait(1s)
  }

  expect prompt(tab)[0] == "Wager 2 of 4" and tab.texts(css(".news")) == ["You folded"]
  expect tab.is_visible("Check all") and your_holdings(tab)[2] == "Pair of nines"
}

test "S suggests a split, and Escape puts a card back" {
  tab = open_at(hand_of())
  tab.press("s")
  tab.press_in("ace of hearts", "enter")
  tab.press("escape")
  tab.press_in("your gap", "enter")
  expect drawn_rows(tab)[1] == "Ah Jh 8h 6h 3h"
}
