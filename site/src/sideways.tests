// A phone on its side shows your three rows and the bar together, once it has been scrolled.
import test_tabs { BoundingBox, BrowserTab, css, wait }
import ./rules/samples { hand_of, near_flush, weak_rows }
import ./table_helpers { drawn_rows, open_at, prompt }

with test_tabs

fn turn_sideways(tab: BrowserTab, width: Int, height: Int) {
  tab.resize(width, height)
  tab.scroll_by(css("html"), 0.0, 1000.0)
  wait(1s)
}

fn is_in_view(box: BoundingBox, width: Int, height: Int) -> Bool {
  0.0 <= box.x <= F64(width) - box.width and 0.0 <= box.y <= F64(height) - box.height
}

test "a finger drags a card from the top row to the bottom one, and bets, with no more scrolling" {
  set_time_limit(120s)
  (width, height) = each((844, 390), (667, 375))
  tab = open_at(hand_of(near_flush, weak_rows), rival: "dex")
  turn_sideways(tab, width, height)
  expect tab.bounding_boxes(css(".lane")).all(lane => is_in_view(lane, width, height))
  scrolled = tab.bounding_box(css(".lanes"))
  tab.finger_down("three of spades", 10.0, 10.0)
  tab.finger_move("your gap", 10.0, 10.0)
  tab.finger_up()
  expect drawn_rows(tab) == ["Ah Kh -- 9h 4h", "Qs Qd 7c 7d 2h", "8c 8s Jd 5c 3s"]

  bets = ["top", "middle", "bottom"].map(row => "Bet 2 on the {row} row")
  for label in ["Lock in", bets[0], bets[1], bets[2], "Bet 6"] {
    expect is_in_view(tab.bounding_box(label), width, height)
    tab.tap(label)
    wait(1s)
  }

  expect prompt(tab)[0] == "Move your gap?" and tab.bounding_box(css(".lanes")) == scrolled
}
