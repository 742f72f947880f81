// In a narrow window the bar stays at the bottom, over the table. Zooming in makes a window narrow.
import test_tabs { BrowserTab, css, wait }
import ./looking_back/histories { crowded_hand }
import ./rules/hand { Phase }
import ./rules/samples { checked_to, checked_to_slide, hand_in, hand_of }
import ./table_helpers { advance, confirm, drawn_rows, open_after, open_at }

with test_tabs

fn open_small(phase: Phase) -> BrowserTab {
  (width, height) = each((320, 568), (390, 640), (853, 533))
  tab = open_at(hand_in(phase))
  tab.resize(width, height)
  tab
}

test "in a small window, Tab brings the bottom row's bets out from behind the bar" {
  tab = open_at(checked_to(2, hand_of()))
  tab.resize(390, 640)
  tab.press_in("Bet 4 on the middle row", "tab")
  expect tab.is_focused("Check on the bottom row")
  expect not tab.bounding_box(css(":focus")).overlaps(tab.bounding_box(css("footer")))
}

test "Tab reaches every control on the table, and the bar never hides the one with the focus" {
  set_time_limit(120s)
  tab = open_small(each(Phase.arranging, Phase.betting, Phase.answering, Phase.sliding))
  expect_focus_clear_of_bar(tab)
}

test "nor does it when a notice has made it taller" {
  set_time_limit(120s)
  hand = checked_to_slide(3, hand_of(rivals: "2s 3c 7h 3d Js  2d -- 4d 5d 6d  Qs Qc 5s 8c Qd"))
  tab = open_at(hand)
  tab.resize(320, 568)
  confirm(tab, "Stay and expose column 4")
  expect tab.count(css(".notice")) == 1
  expect_focus_clear_of_bar(tab)
}

fn expect_focus_clear_of_bar(tab: BrowserTab) {
  tab.focus("Leave")
  for _ in 0..tab.count(css(".lane button:enabled")) {
    tab.press("tab")
    (focused, bar) = (tab.bounding_box(css(".lane :focus")), tab.bounding_box(css("footer")))
    expect focused.y >= 0.0 and focused.y + focused.height <= bar.y
  }
}

test "in any phase, the bar's buttons fit on one line, with Undo first" {
  set_time_limit(120s)
  phase = each(Phase.arranging, Phase.betting, Phase.answering, Phase.sliding, Phase.showdown)
  tab = open_at(hand_in(phase))
  if phase == :sliding { tab.click("nine of clubs") }
  for width in [320, 390, 400, 860] {
    tab.resize(width, 600)
    undo = tab.bounding_box("Undo")
    for button in tab.bounding_boxes(css("#dock button")) {
      expect button.y == undo.y and button.x >= undo.x and button.width >= 40.0
    }

    expect not tab.overflows_horizontally(css("html, #dock, #dock button"))
  }
}

test "wherever on the bar a card is let go, it moves nothing" {
  set_time_limit(120s)
  tab = open_small(each(Phase.arranging, Phase.sliding))
  (before, bar) = (drawn_rows(tab), tab.bounding_box(css("footer")))
  behind = tab.bounding_boxes(css(".yours .slot")).filter(slot => slot.overlaps(bar))
  expect not behind.is_empty()
  for slot in behind {
    tab.point_at("four of spades", 10.0, 10.0)
    tab.pointer_down()
    tab.point_at(css("footer"), slot.x - bar.x + 10.0, max(slot.y - bar.y, 0.0) + 1.0)
    expect tab.count(css(".carried")) == 1
    tab.pointer_up()
  }

  expect drawn_rows(tab) == before
}

test "each card is drawn over its own slot, on a desk and on a phone" {
  tab = open_at(hand_of())
  (width, height) = each((1280, 720), (860, 600), (768, 1024), (390, 800), (320, 640))
  tab.set_reduced_motion(true)
  tab.resize(width, height)
  wait(1s)
  (drawing, slot) = (tab.bounding_box(css(".piece", text: "6")), tab.bounding_box("six of hearts"))
  expect (drawing.x - slot.x).abs() < 1.0 and (drawing.y - slot.y).abs() < 1.0
  expect not tab.overflows_horizontally(css("html"))
}

test "a look back's cards are as large as the table's, and its words stay in their lanes" {
  set_time_limit(120s)
  tab = open_after(crowded_hand(), rival: "prudence")
  (width, height) = each((320, 568), (390, 640), (860, 600))
  tab.resize(width, height)
  card = tab.bounding_box(css("#slot-0"))
  tab.click("Look back")
  for _ in 0..10 {
    expect not tab.overflows_horizontally(css(".look-back"))
    expect tab.bounding_boxes(css(".look-back .lane .slot")).all(slot => slot.width == card.width)
    lanes = tab.bounding_boxes(css(".look-back .lane"))
    cards = tab.bounding_boxes(css(".look-back .slots"))
    for words in tab.bounding_boxes(css(".look-back .middle > p")) {
      expect lanes.any(lane => lane.y <= words.y and words.y + words.height <= lane.y + lane.height)
      expect not cards.any(row => row.overlaps(words))
    }

    tab.press("right")
  }

  expect tab.count(css(".best-split .slot")) == 15
}

test "the summary shows all five columns, with nothing to scroll sideways" {
  set_time_limit(120s)
  tab = open_at(checked_to(5, hand_of(your_chips: 130)))
  while not tab.is_visible("Rematch") { advance(tab) }
  for width in [320, 360, 400] {
    tab.resize(width, 568)
    expect tab.texts(css("th")) == ["Hand", "Top", "Middle", "Bottom", "Total"]
    ledger = tab.bounding_box(css(".ledger"))
    for cell in tab.bounding_boxes(css("th, td")) {
      expect ledger.x <= cell.x and cell.x + cell.width <= ledger.x + ledger.width
    }

    expect not tab.overflows_horizontally(css("dialog, .ledger"))
  }
}
