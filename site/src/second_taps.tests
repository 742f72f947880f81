// A tap can put another button under the finger, and a second tap there mustn't press it unseen.
import test_tabs { BrowserTab, css, open_tab, wait }
import ./rules/samples { checked_to, hand_in, hand_of }
import ./table_helpers { confirm, drawn_rows, open_at, open_last_showdown, prompt }

with test_tabs

fn on_phone(take tab: BrowserTab) -> BrowserTab {
  tab.resize(390, 664)
  tab
}

fn is_splitting(tab: BrowserTab) -> Bool { tab.is_visible("Split your fourteen cards") }

test "Lock in ignores taps for a second after a deal, and they don't lengthen the wait" {
  set_time_limit(120s)
  deal = each("Play Dex", "Deal hand 2", "Rematch")
  tab = on_phone(match deal {
    "Play Dex" => open_tab("/")
    "Deal hand 2" => open_at(hand_in(:showdown))
    else => open_last_showdown()
  })

  if deal == "Rematch" { confirm(tab, "Finish the match") }
  tab.tap(deal)
  for pause in [600ms, 200ms] {
    wait(pause)
    tab.tap("Lock in")
  }

  wait(500ms)
  expect is_splitting(tab) and tab.count(css(".exposed, .rivals .turned")) == 0
  tab.tap("Lock in")
  expect prompt(tab)[0] == "Wager 1 of 4"
}

test "Suggest and the keys don't wait after a deal" {
  tab = open_tab("/")
  tab.click("Play Dex")
  wait(600ms)
  dealt = drawn_rows(tab)
  tab.click("Suggest")
  expect drawn_rows(tab) != dealt
  key = each("n", "enter", "space")
  tab.press_in("Lock in", key)
  expect prompt(tab)[0] == "Wager 1 of 4"
}

test "Rematch and Choose a rival ignore taps for a second after the summary opens" {
  set_time_limit(120s)
  tab = on_phone(open_last_showdown())
  tab.tap("Finish the match")
  wait(600ms)
  tab.tap(each("Rematch", "Choose a rival"))
  wait(700ms)
  expect tab.is_visible("Dex takes the match")
  if each(true, false) {
    tab.tap("Rematch")
    expect is_splitting(tab) and tab.is_visible("Hand 1 of 5")
  } else {
    tab.tap("Look back at hand 1")
    expect tab.is_visible("Moment 1 of 3")
  }
}

test "a match is counted once, however its summary is tapped" {
  set_time_limit(120s)
  var hand = checked_to(4, hand_of(your_chips: 187))
  hand.bet([1, 1, 1], [1, 0, 0])
  hand.answer(:rival, [false; 3])
  tab = on_phone(open_at(hand, rival: "dex"))
  confirm(tab, "Stay and show down")
  tab.tap("Finish the match")
  wait(600ms)
  for label in ["Rematch", "Choose a rival"] { tab.tap(label) }
  wait(700ms)
  tab.tap("Choose a rival")
  expect tab.texts(css("article small")) == ["Won 1, lost 0", "Not played yet", "Not played yet"]
}

test "Leave ignores taps for a second after a look back closes" {
  set_time_limit(120s)
  tab = on_phone(open_last_showdown())
  tab.tap("Look back")
  wait(1s)
  tab.tap("Close")
  wait(600ms)
  tab.tap("Leave")
  wait(700ms)
  expect tab.is_visible("Finish the match") and tab.count(css(".progress button")) == 5
  tab.tap("Leave")
  expect tab.is_visible("Choose your rival")
}
