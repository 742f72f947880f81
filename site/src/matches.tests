import test_tabs { css, open_tab, wait }
import ./rules/samples {
  checked_to, checked_to_slide, close_hand, hand_of, one_slide_from_winning, rival_sample,
  your_sample,
}
import ./table_helpers {
  advance, click_and_wait, confirm, drawn_rows, open_at, open_saved, records, saved_at, stacks,
}

with test_tabs

test "a whole match is played, and its ledger agrees with the stacks" {
  set_time_limit(120s)
  tab = open_tab("/")
  tab.click("Play Odile")
  var chips = 100, gains = List<Int>(), deals = Set<List<Text>>()
  for hand in 1..=5 {
    expect tab.is_visible("Hand {hand} of 5")
    tab.click("Suggest")
    deals.add(drawn_rows(tab))
    while tab.count(css(".verdict")) == 0 {
      expect tab.count(css(".piece .face")) == 14 and tab.count(css(".piece .gap")) == 1
      expect tab.texts(css(".purse strong, .pot .total")).sum(number) == 200
      if tab.is_visible("Fold on the bottom row") { tab.click("Fold on the bottom row") }
      advance(tab)
    }

    expect tab.count(css(".rivals .face")) == 14 and tab.count(css(".rivals .gap")) == 1
    gains.push(number(stacks(tab)[0]) - chips)
    chips = number(stacks(tab)[0])
    confirm(tab, if hand < 5 { "Deal hand {hand + 1}" } else { "Finish the match" })
  }

  expect tab.texts(css("td:last-child")).map(number) == gains and deals.size == 5
  expect tab.is_visible("You finish with {chips} chips to Odile's {200 - chips}.")
  tab.click("Rematch")
  expect stacks(tab) == ["90", "90"] and tab.count(css("dialog")) == 0
}

fn number(text: Text) -> Int {
  text.replace("−", "-").replace("±", "").to_int() else panic("that isn't a number")
}

test "a match ends early when the rival can't ante, and the win is counted once" {
  tab = open_at(one_slide_from_winning(), rival: "dex")
  confirm(tab, "Stay and show down")
  tab.reload()
  tab.double_click("Finish the match")
  wait(1s)
  expect tab.is_visible("You beat Dex") and tab.is_visible("You finish with 198 chips to Dex's 2.")
  expect tab.texts(css("td")) == ["1", "+87", "±0", "±0", "+87", "2", "+6", "+3", "+2", "+11"]
  tab.press("escape")
  confirm(tab, "Finish the match")
  tab.click("Choose a rival")
  expect records(tab) == ["Won 1, lost 0", "Not played yet", "Not played yet"]
}

test "a match that ends level is drawn" {
  hand = checked_to_slide(4, close_hand(your_chips: 99))
  tab = open_saved(saved_at(hand, rival: "dex", even_hands: 3))
  expect tab.is_visible("Hand 5 of 5")
  confirm(tab, "Stay and show down")
  confirm(tab, "Finish the match")
  expect tab.texts(css(".summary h2")) == ["The match is drawn"]
  expect tab.is_visible("You finish with 100 chips to Dex's 100.")
}

test "exactly the antes are enough to play on, and a chip less isn't" {
  tab = open_at(checked_to(5, hand_of(your_chips: 10)))
  confirm(tab, "Deal hand 3")
  confirm(tab, "Lock in")
  expect stacks(tab) == ["0", "180"]
    and tab.texts(css(".choices button")) == ["Check", "Check", "Check"]

  var hand = checked_to_slide(4, hand_of(yours: rival_sample, rivals: your_sample, your_chips: 13))
  hand.slide(none, 9)
  broke = open_at(hand)
  confirm(broke, "Finish the match")
  expect stacks(broke) == ["9", "191"] and broke.is_visible("Prudence takes the match")
}

test "leaving a match asks first, and counts as a loss" {
  tab = open_at(hand_of())
  tab.click("Leave")
  click_and_wait(tab, "Keep playing")
  expect tab.is_visible("Lock in")
  tab.click("Leave")
  tab.click("Resign")
  expect records(tab) == ["Not played yet", "Won 0, lost 1", "Not played yet"]
}
