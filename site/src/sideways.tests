// A phone on its side shows your three rows and the bar together, once it has been scrolled.
import test_tabs { BoundingBox, BrowserTab, css, wait }
import ./rules/samples { checked_to, hand_of, near_flush, weak_rows }
import ./table_helpers { confirm, drawn_rows, open_at, open_last_showdown, prompt }

with test_tabs

fn turn_sideways(tab: BrowserTab, width: Int, height: Int) {
  tab.resize(width, height)
  tab.scroll_by(css("html"), 0.0, 1000.0)
  wait(1s)
}

fn is_in_view(box: BoundingBox, width: Int, height: Int) -> Bool {
  0.0 <= box.x <= F64(width) - box.width and 0.0 <= box.y <= F64(height) - box.height
}

test "a finger drags a card from the top row to the bottom one, and bets, with no more scrolling" {
  set_time_limit(120s)
  (width, height) = each((844, 390), (667, 375))
  tab = open_at(hand_of(near_flush, weak_rows), rival: "dex")
  turn_sideways(tab, width, height)
  expect tab.bounding_boxes(css(".lane")).all(lane => is_in_view(lane, width, height))
  scrolled = tab.bounding_box(css(".lanes"))
  tab.finger_down("three of spades", 10.0, 10.0)
  tab.finger_move("your gap", 10.0, 10.0)
  tab.finger_up()
  expect drawn_rows(tab) == ["Ah Kh -- 9h 4h", "Qs Qd 7c 7d 2h", "8c 8s Jd 5c 3s"]

  bets = ["top", "middle", "bottom"].map(row => "Bet 2 on the {row} row")
  for label in ["Lock in", bets[0], bets[1], bets[2], "Bet 6"] {
    expect is_in_view(tab.bounding_box(label), width, height)
    tab.tap(label)
    wait(1s)
  }

  expect prompt(tab)[0] == "Move your gap?" and tab.bounding_box(css(".lanes")) == scrolled
}

// All that you need to see or press in a hand.
const essentials = ".lane .slot, .holding, .pot svg, .pot p, .news, .choices button, .verdict, .prompt > *, #dock button"

fn expect_all_in_view(tab: BrowserTab, width: Int, height: Int) {
  expect tab.bounding_boxes(css(".lane .slot")).count(card => card.width >= 32.0) == 30
  expect not tab.overflows_horizontally(css("html, .middle, {essentials}"))
  boxes = tab.bounding_boxes(css(essentials))
  for i, box in boxes {
    expect is_in_view(box, width, height) and not boxes[..i].any(other => other.overlaps(box))
  }
}

// The hands have long names. Prudence outbids you, and fills an exposed gap, which adds a notice.
test "from the deal to the showdown, the rows and the bar are all in view, and nothing is covered" {
  set_time_limit(120s)
  (width, height) = each((844, 390), (667, 375), (740, 360), (932, 430))
  tab = open_at(
    hand_of(
      "7s 7h 3s 3h 7c  Qs Qh 8s 8h Qd  2c 9d 4c Jd --",
      "Ad Ah As Ac Kc  3d -- 5d 6d 7d  Ts Th Tc Td 4d",
    )
  )

  tab.set_frame_rate(4)
  turn_sideways(tab, width, height)
  var seen = Set<Text>()
  loop {
    if tab.count(css(".sliding")) == 1 { tab.press_in("queen of diamonds", "enter") }
    for key in ["1", "2", "2"] { tab.press(key) }
    wait(1s)
    expect_all_in_view(tab, width, height)
    for part in [".notice", ".news + .choices", ".verdict"] {
      if tab.count(css(part)) > 0 { seen.add(part) }
    }

    if seen.has(".verdict") { break }
    tab.press("escape")
    tab.press("n")
  }

  expect seen.size == 3
}

test "the longest names of hands fit too" {
  tab = open_at(
    checked_to(
      each(4, 5),
      hand_of(
        "Qh Qd 7s 7h 7c  8s 9s Ts Js Qs  2c 9d 4c Jd --",
        "3d 3h 8h 8d 3s  9h Th Jh Qc 2d  4s 4h 5s 5h --",
      ),
    )
  )

  turn_sideways(tab, 667, 375)
  expect_all_in_view(tab, 667, 375)
}

test "a look back and the summary scroll only up and down" {
  set_time_limit(120s)
  tab = open_last_showdown()
  (width, height) = each((844, 390), (667, 375))
  tab.resize(width, height)
  confirm(tab, "Finish the match")
  expect not tab.overflows_horizontally(css("dialog, .ledger"))
  tab.click("Look back at hand 1")
  for _ in 0..3 {
    expect not tab.overflows_horizontally(css(".look-back, .look-back .middle"))
    tab.press("right")
  }
}
