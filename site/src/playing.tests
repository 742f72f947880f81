import test_tabs { css, open_tab, wait }
import ./looking_back/histories { checked_down, slide, wager }
import ./rules/history { History }
import ./rules/samples {
  checked_to, checked_to_slide, close_hand, hand_of, near_flush, slots_of, weak_rows,
}
import ./table_helpers {
  advance, click_and_wait, confirm, drawn_rows, open_after, open_at, pot_totals, prompt,
  rival_holdings, sample_rows, stacks, your_holdings,
}

with test_tabs

test "a first hand goes as README.md says" {
  set_time_limit(120s)
  tab = open_tab("/")
  for label in ["Play Dex", "Suggest", "Lock in"] { click_and_wait(tab, label) }
  for next in ["expose column 2", "expose column 3", "expose column 4", "show down"] {
    confirm(tab, "Check all")
    if tab.has_text(css("#advance"), "Pay ") { advance(tab) }
    confirm(tab, "Stay and {next}")
  }

  for label in ["Look back", "Close", "Deal hand 2"] { click_and_wait(tab, label) }
  expect tab.is_visible("Hand 2 of 5")
}

test "the last wager, a slide and the showdown pay what they should" {
  tab = open_at(checked_to(4, hand_of(rivals: "2d 3d 4d 5d 6d  2s 3c 7h Js Qd  Qs Qc Qh 8c --")))
  tab.click("Bet 4 on the top row")
  tab.click("Bet 8 on the middle row")
  tab.click("Bet 8 on the bottom row")
  confirm(tab, "Bet 20")
  expect tab.texts(css(".news")) == ["Prudence bet 8", "Prudence folded", "You both bet 8"]
  expect pot_totals(tab) == ["22", "6", "20"] and stacks(tab) == ["78", "74"]
  expect tab.count(css(".coin")) == 48

  confirm(tab, "Pay 4")
  expect tab.texts(css(".news"))[0] == "You called Prudence's 8"
  tab.click("nine of clubs")
  confirm(tab, "Slide and show down")
  expect your_holdings(tab)[2] == "Three nines"
  expect tab.texts(css(".verdict")) == ["Row lost −13", "Prudence folded +3", "Row lost −10"]
  expect prompt(tab) == ["You lose 20 chips", "You took 1 row, and Prudence took 2."]
  expect tab.texts(css(".is-yours small")) == ["Middle pot"] and tab.count(css(".is-rivals")) == 2
  expect tab.texts(css(".piece:not(.beaten)")).sorted() == ["3", "8", "A", "J", "gap"]
  expect stacks(tab) == ["80", "120"] and tab.texts(css("q")) == ["Look after the pennies."]

  confirm(tab, "Deal hand 2")
  expect stacks(tab) == ["70", "110"] and tab.is_visible("Hand 2 of 5")
  expect tab.texts(css(".progress .lost")) == ["−20"]
  expect pot_totals(tab) == ["10", "6", "4"] and tab.count(css(".rivals .back")) == 15
}

test "each row that you were outbid on is called or folded by itself" {
  var hand = checked_to(3, hand_of())
  hand.bet([3, 0, 0], [6, 6, 0])
  tab = open_at(hand)
  expect prompt(tab)[0] == "Prudence outbid you on 2 rows" and tab.is_visible("Pay 9")
  tab.click("Fold on the top row")
  tab.click("Fold on the middle row")
  expect tab.is_visible("Fold 2 rows")
  tab.click("Call 3 on the top row")
  confirm(tab, "Pay 3, fold 1 row")
  expect pot_totals(tab) == ["22", "6", "4"]

  // The folded row can still lend a card, but takes no more bets.
  tab.click("nine of clubs")
  confirm(tab, "Slide and expose column 4")
  expect your_holdings(tab)[2] == "Three nines"
  expect tab.texts(css(".news")) == ["You folded"] and tab.count(css(".choices")) == 2
}

test "a slide is previewed, and can be changed or taken back, but only one card moves" {
  tab = open_at(checked_to_slide(3, hand_of()))
  tab.click("four of spades")
  expect your_holdings(tab) == ["Three kings ▼", "Four-flush, ace high", "Pair of nines ▲"]
  tab.click("nine of clubs")
  expect prompt(tab)[1]
    == "The nine of clubs fills the bottom row, and leaves the middle row short. It lands face up, for good."
  tab.click("king of spades, exposed")
  expect tab.is_visible("An exposed card never moves.")
  expect drawn_rows(tab) == ["Ks Kh Kd 4c 4s", "Ah Jh 8h 3h --", "9s 9d 9c 2c 6h"]

  tab.click(each("your gap", "nine of clubs, exposed"))
  confirm(tab, "Stay and expose column 4")
  expect drawn_rows(tab) == sample_rows
}

test "a slide along its own row leaves that row short" {
  tab = open_at(checked_to_slide(1, close_hand()), rival: "dex")
  tab.click("six of clubs")
  expect prompt(tab)[1]
    == "The six of clubs moves along the bottom row, which stays short. It stays hidden for now."
  tab.click("six of clubs")
  expect prompt(tab)[0] == "Move your gap?" and drawn_rows(tab)[2] == "Js 7d 6c 4d --"
}

test "the slide after the fourth wager is your last chance" {
  tab = open_at(checked_to_slide(4, close_hand()), rival: "dex")
  expect prompt(tab)[0] == "Last chance to move your gap"
}

test "one message at a time says why a card can't move" {
  tab = open_at(checked_to_slide(1, hand_of(near_flush, weak_rows)), rival: "dex")
  for _ in 0..3 {
    tab.click("ace of hearts, exposed")
    expect tab.texts(css(".toast")) == ["An exposed card never moves. ×"]
    wait(300ms)
  }

  tab.drag("king of hearts", "two of hearts")
  expect tab.texts(css(".toast")) == ["A card can only slide into your gap. ×"]
  expect tab.texts(css(".toast button")) == ["×"]
  wait(3s)
  expect tab.count(css(".toast")) == 0
  tab.click("ace of hearts, exposed")
  expect tab.is_visible("An exposed card never moves.")
}

test "a short stack lowers the limit" {
  tab = open_at(checked_to(4, hand_of(your_chips: 14)))
  expect tab.texts(css(".lane:first-child .choices button")) == ["Check", "1"]
}

test "a stack that can't cover a chip on each row leaves only checks" {
  tab = open_at(checked_to(1, close_hand(your_chips: 11)), rival: "dex")
  expect tab.texts(css(".purse span"))[0] == "1 chip"
  expect prompt(tab)[1]
    == "One stack is too short to cover a bet on each open row, so you both check."
  for key in ["1", "2", "3"] { tab.press(key) }
  expect tab.texts(css("#advance")) == ["Check all"]
}

test "a gain of one is one chip" {
  tab = open_at(checked_to(5, close_hand()), rival: "dex")
  expect tab.texts(css(".verdict")) == ["Split pot ±0", "Row won +3", "Row lost −2"]
  expect prompt(tab)[0] == "You win 1 chip" and stacks(tab) == ["101", "99"]
}

test "the rival calls your bet on a row that you then lose, and you break even" {
  var history: History = [checked_to(1, close_hand())]
  wager(edit history, [0, 0, 1], [0; 3])
  called = open_after(history)
  expect called.texts(css(".news")) == ["You both checked", "You both checked", "Dex called your 1"]
  expect pot_totals(called) == ["10", "6", "6"]

  slide(edit history, none, none)
  ended = open_after(checked_down(history))
  expect prompt(ended)[0] == "You break even" and ended.texts(css(".progress button")) == ["±0"]
}

test "a tie is shown as a split pot" {
  tab = open_at(checked_to(5, hand_of(rivals: "2s 3s 5s 6s 7s  Ad Jd 8d 3d 9h  Qs -- Qc 5h 7d")))
  expect tab.texts(css(".verdict")) == ["Row won +5", "Split pot ±0", "Row lost −2"]
  expect prompt(tab) == ["You win 3 chips", "You took 1 row, and Prudence took 1."]
  expect rival_holdings(tab) == ["Flush, seven high", "Four-flush, ace high", "Pair of queens"]
}

test "losing every row is taking no rows" {
  tab = open_at(checked_to(5, hand_of(rivals: "2d 3d 4d 5d 6d  7s 7h 7c 7d Ts  Qs -- Qc 3s 5h")))
  expect prompt(tab) == ["You lose 10 chips", "You took no rows, and Prudence took 3."]
}

test "when you take every row, the rival takes none" {
  var hand = hand_of(near_flush, weak_rows)
  hand.arrange(slots_of("Ah Kh 2h 9h 4h  Qs Qd 7c 7d 3s  8c 8s Jd 5c --"))
  tab = open_at(checked_to(5, hand), rival: "dex")
  expect tab.texts(css(".rivals text")).join(" ") == "5 6 2 8 K 10 2 4 gap K J 3 6 A 10"
  expect prompt(tab)[1] == "You took 3 rows, and Dex took none."
}

test "you're told when the rival fills an exposed gap, but not a hidden one" {
  decoy = checked_to_slide(4, hand_of(rivals: "2d -- 4d 5d 6d  2s 3c 7h Js 3d  Qs Qc 5s 8c Qd"))
  tab = open_at(decoy)
  confirm(tab, "Stay and show down")
  expect tab.is_visible("Prudence slid the three of diamonds into the top row.")

  secret = checked_to_slide(2, hand_of(rivals: "2d 4d 5d 6d --  2s 3c 3d Js Th  Qs Qc 5s 8c Qh"))
  other = open_at(secret)
  confirm(other, "Stay and expose column 3")
  expect other.count(css(".rivals .gap")) == 1 and not other.screen().contains("three of diamonds")
}

test "a notice of the rival's slide covers nothing, and goes at your next step" {
  hand = checked_to_slide(3, hand_of(rivals: "2s 3c 7h 3d Js  2d -- 4d 5d 6d  Qs Qc 5s 8c Qd"))
  tab = open_at(hand)
  (width, height) = each((1280, 720), (390, 800))
  tab.resize(width, height)
  confirm(tab, "Stay and expose column 4")
  expect tab.texts(css(".notice, .toast"))
    == ["Prudence slid the three of diamonds into the middle row."]

  notice = tab.bounding_box(css(".notice"))
  others = tab.bounding_boxes(css("header, .seats, .lane, .prompt > :not(.notice), #advance"))
  expect others.size == 8 and not others.any(other => other.overlaps(notice))
  confirm(tab, "Check all")
  expect tab.count(css(".notice, .toast")) == 0
}

test "you're told whether a card that you slide will stay hidden" {
  (columns, ending) = each((1, "It stays hidden for now."), (2, "Its column is exposed next."))
  hand = checked_to_slide(columns, hand_of())
  expect prompt(open_at(hand))[1].ends_with(ending)
}

test "a bet isn't carried over to the next wager" {
  tab = open_at(checked_to(1, hand_of()))
  for row in ["top", "middle", "bottom"] { tab.click("Bet 2 on the {row} row") }
  confirm(tab, "Bet 6")
  confirm(tab, "Stay and expose column 2")
  expect tab.is_visible("Check all")
}
