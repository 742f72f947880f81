// In a narrow window the bar stays at the bottom, over the table. Zooming in makes a window narrow.
import test_tabs { BrowserTab, css }
import ./rules/hand { Phase }
import ./rules/samples { hand_in }
import ./table_helpers { drawn_rows, open_at }

with test_tabs

fn open_small(phase: Phase) -> BrowserTab {
  (width, height) = each((320, 568), (390, 640), (853, 533))
  tab = open_at(hand_in(phase))
  tab.resize(width, height)
  tab
}

test "Tab reaches every control on the table, and the bar never hides the one with the focus" {
  set_time_limit(120s)
  tab = open_small(each(Phase.arranging, Phase.betting, Phase.answering, Phase.sliding))
  tab.focus("Leave")
  for _ in 0..tab.count(css(".lane button:enabled")) {
    tab.press("tab")
    (focused, bar) = (tab.bounding_box(css(".lane :focus")), tab.bounding_box(css("footer")))
    expect focused.y >= 0.0 and focused.y + focused.height <= bar.y
  }
}

test "wherever on the bar a card is let go, it moves nothing" {
  set_time_limit(120s)
  tab = open_small(each(Phase.arranging, Phase.sliding))
  (before, bar) = (drawn_rows(tab), tab.bounding_box(css("footer")))
  behind = tab.bounding_boxes(css(".yours .slot")).filter(slot => slot.overlaps(bar))
  expect not behind.is_empty()
  for slot in behind {
    tab.point_at("four of spades", 10.0, 10.0)
    tab.pointer_down()
    tab.point_at(css("footer"), slot.x - bar.x + 10.0, max(slot.y - bar.y, 0.0) + 1.0)
    expect tab.count(css(".carried")) == 1
    tab.pointer_up()
  }

  expect drawn_rows(tab) == before
}
