// Taking back your moves of the cards.
import test_tabs { BrowserTab, css, wait }
import ./orders { Order }
import ./rules/hand { Phase }
import ./rules/layout { Slot }
import ./rules/samples { hand_in, hand_of, near_flush, weak_rows }
import ./saved_match { storage_key }
import ./table_helpers {
  advance, drawn_rows, near_flush_rows, open_at, pot_totals, prompt, silence, stacks, your_holdings,
}

with test_tabs

// The rows of `near_flush` after one move.
const with_flush: List<Text> = ["Ah Kh 2h 9h 4h", "Qs Qd 7c 7d 3s", "8c 8s Jd 5c --"]
const with_gap: List<Text> = ["Ah Kh -- 9h 4h", "Qs Qd 7c 7d 2h", "8c 8s Jd 5c 3s"]

fn open_deal() -> BrowserTab { open_at(hand_of(near_flush, weak_rows), rival: "dex") }

fn make_flush(tab: BrowserTab) {
  tab.click("three of spades")
  tab.click("two of hearts")
}

// Locks in, and takes the main button's choices until the first slide.
fn go_to_slide(tab: BrowserTab) {
  while prompt(tab)[0] != "Move your gap?" { advance(tab) }
}

test "Undo takes back a swap, and is disabled before and after" {
  tab = open_deal()
  tab.press("u")
  expect drawn_rows(tab) == near_flush_rows
    and tab.is_disabled("Undo")
    and stacks(tab) == ["90", "90"]
  make_flush(tab)
  expect your_holdings(tab)[0] == "Flush, ace high" and stacks(tab) == ["90", "90"]
  tab.click("Undo")
  expect drawn_rows(tab) == near_flush_rows and your_holdings(tab)[0] == "Four-flush, ace high"
  expect tab.is_disabled("Undo") and stacks(tab) == ["90", "90"]
}

test "each press takes back one move, and the same sort twice is one move" {
  tab = open_deal()
  make_flush(tab)
  tab.click("Suggest")
  suggested = drawn_rows(tab)
  tab.click("By rank")
  tab.click("By rank")
  for rows in [suggested, with_flush, near_flush_rows] {
    expect drawn_rows(tab) != rows
    tab.click("Undo")
    expect drawn_rows(tab) == rows
  }

  expect tab.is_disabled("Undo")
}

test "Undo puts down a card that's picked up" {
  tab = open_deal()
  make_flush(tab)
  tab.click("queen of spades")
  tab.click("Undo")
  expect drawn_rows(tab) == near_flush_rows and tab.count(css(".picked")) == 0
  tab.click("eight of clubs")
  expect drawn_rows(tab) == near_flush_rows and tab.texts(css(".picked")) == ["8"]
  expect tab.is_disabled("Undo")
}

test "a reload keeps your split, and leaves nothing to undo" {
  tab = open_deal()
  make_flush(tab)
  tab.click("By rank")
  tab.click("Undo")
  tab.reload()
  expect drawn_rows(tab) == with_flush and tab.is_disabled("Undo")
}

test "one press takes back a slide, however many were tried" {
  tab = open_deal()
  go_to_slide(tab)
  before = (pot_totals(tab), stacks(tab), tab.stored(:local, storage_key))
  tab.click("two of hearts")
  tab.click("three of spades")
  expect drawn_rows(tab) == with_gap
  tab.click("Undo")
  expect drawn_rows(tab) == near_flush_rows and tab.is_visible("Stay and expose column 2")
  expect tab.is_disabled("Undo")
  expect (pot_totals(tab), stacks(tab), tab.stored(:local, storage_key)) == before
}

test "a slide that you've put back leaves nothing to undo" {
  tab = open_deal()
  go_to_slide(tab)
  tab.click("two of hearts")
  if each(true, false) { tab.press("escape") } else { tab.click("your gap") }
  expect drawn_rows(tab) == near_flush_rows and tab.is_disabled("Undo")
}

test "Undo doesn't go back past the lock-in or a confirmed slide, or into the last hand" {
  set_time_limit(120s)
  tab = open_deal()
  make_flush(tab)
  go_to_slide(tab)
  expect tab.is_disabled("Undo")
  tab.click("three of spades")
  tab.click("Undo")
  expect drawn_rows(tab) == with_flush and tab.is_disabled("Undo")
  tab.click("three of spades")
  while not tab.is_visible("Lock in") {
    advance(tab)
    expect tab.is_disabled("Undo")
  }
}

test "Undo is in the bar throughout a hand" {
  phase = each(Phase.arranging, Phase.betting, Phase.answering, Phase.sliding, Phase.showdown)
  expect open_at(hand_in(phase)).texts(css("#dock button:disabled")) == ["Undo"]
}

test "U, Ctrl+Z and Cmd+Z undo, and a move that was undone doesn't come back" {
  tab = open_deal()
  tab.drag("three of spades", "your gap")
  tab.click("By suit")
  tab.press(each("ctrl+z", "meta+z"))
  expect drawn_rows(tab) == with_gap
  tab.click("ace of hearts")
  tab.click("king of hearts")
  tab.press("ctrl+shift+z")
  expect drawn_rows(tab)[0] == "Kh Ah -- 9h 4h"
  tab.press("u")
  expect drawn_rows(tab) == with_gap
  tab.press("u")
  expect drawn_rows(tab) == near_flush_rows
}

test "with nothing to undo, its keys leave your card picked up, and your bets and answers chosen" {
  (phase, choice) = each(
    (Phase.arranging, "nine of clubs"),
    (Phase.betting, "Bet 2 on the top row"),
    (Phase.answering, "Fold on the top row"),
  )
  tab = open_at(hand_in(phase))
  tab.click(choice)
  before = (tab.screen(), tab.stored(:local, storage_key))
  for key in ["u", "ctrl+z"] { tab.press(key) }
  expect (tab.screen(), tab.stored(:local, storage_key)) == before
  expect tab.attribute(choice, "aria-pressed") == "true"
}

test "a key that's held undoes one move" {
  tab = open_deal()
  make_flush(tab)
  tab.click("By rank")
  tab.focus("Undo")
  key = each("u", "enter")
  tab.key_down(key)
  wait(600ms)
  tab.key_repeat(key)
  expect drawn_rows(tab) == with_flush
}

test "two quick presses undo two moves, and the keys still work once that has disabled the button" {
  tab = open_deal()
  make_flush(tab)
  tab.click("By rank")
  tab.double_click("Undo")
  expect drawn_rows(tab) == near_flush_rows and tab.is_disabled("Undo")
  tab.press("n")
  expect prompt(tab)[0] == "Wager 1 of 4"
}

test "Undo works when nothing can be saved" {
  tab = open_deal()
  tab.set_storage_full(true)
  make_flush(tab)
  tab.click("By rank")
  for rows in [with_flush, near_flush_rows] {
    tab.press("u")
    expect drawn_rows(tab) == rows
  }
}

type Gesture = swap(Slot, Slot) | pick_up_and_put_down(Slot) | lay_out(Order) | undo

// The model is each different thing that has been saved, which has the chips, the rival's cards and
// your record as well as your cards.
test "after any moves, each Undo brings back just what was saved before the latest" (
  gestures: [Gesture; 8],
) {
  set_time_limit(120s)
  tab = open_deal()
  silence(tab)

  // A swap there and back has the page save the deal in its own words.
  for slot in [0, 1, 0, 1] { tab.press_in(css("#slot-{slot}"), "enter") }
  tab.reload()
  var saves: List<Text?> = [tab.stored(:local, storage_key)]
  for gesture in gestures {
    match gesture {
      :swap(a, b) => for slot in [a, b] { tab.press_in(css("#slot-{slot}"), "enter") }
      :pick_up_and_put_down(slot) => for _ in 0..2 { tab.press_in(css("#slot-{slot}"), "enter") }
      :lay_out(order) => tab.click(order.label)
      :undo => tab.press("u")
    }

    now = tab.stored(:local, storage_key)
    if gesture == :undo {
      if saves.size > 1 { _ = saves.pop() }
      expect now == saves[saves.size - 1]
    } else if now != saves[saves.size - 1] {
      saves.push(now)
    }

    expect tab.is_disabled("Undo") == (saves.size == 1)
  }

  for save in saves.reversed() {
    expect tab.stored(:local, storage_key) == save
    tab.press("u")
  }

  expect drawn_rows(tab) == near_flush_rows and tab.is_disabled("Undo")
}
