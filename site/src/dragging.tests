import test_tabs { BoundingBox, BrowserTab, css, wait }
import ./rules/hand { Phase }
import ./rules/samples { checked_to_slide, hand_in, hand_of, near_flush, weak_rows }
import ./table_helpers { drawn_rows, open_at, sample_rows }

with test_tabs

test "dragging swaps two cards, and leaves neither picked up" {
  tab = open_at(hand_of())
  tab.drag("nine of clubs", "six of hearts")
  expect drawn_rows(tab) == ["Ks Kh Kd 4c 4s", "Ah Jh 8h 3h 6h", "9s 9d -- 2c 9c"]
  expect tab.count(css(".picked, .carried")) == 0
}

test "a finger can tap two cards or drag one, and a touch that's canceled moves nothing" {
  tab = open_at(hand_of())
  tab.finger_down("ace of hearts", 10.0, 10.0)
  tab.finger_move("your gap", 10.0, 10.0)
  tab.cancel_touch()
  expect drawn_rows(tab) == sample_rows and tab.count(css(".carried")) == 0
  tab.finger_down("ace of hearts", 10.0, 10.0)
  tab.finger_move("your gap", 10.0, 10.0)
  tab.finger_up()
  expect drawn_rows(tab)[2] == "9s 9d Ah 2c 6h"
  tab.tap("ace of hearts")
  tab.tap("your gap")
  expect drawn_rows(tab) == sample_rows
}

fn carry_to_gap(tab: BrowserTab, card: Str) {
  tab.point_at(card, 10.0, 10.0)
  tab.pointer_down()
  tab.point_at("your gap", 10.0, 10.0)
  expect tab.count(css(".carried")) == 1
}

test "a drag is dropped by Escape, or when the hand moves on under it" {
  tab = open_at(hand_of())
  carry_to_gap(tab, "nine of clubs")
  if each(true, false) { tab.press("escape") } else { tab.press_in("Lock in", "enter") }
  tab.pointer_up()
  expect drawn_rows(tab) == sample_rows and tab.count(css(".carried")) == 0
}

test "a drag is dropped by Undo, unless there's nothing to undo" {
  tab = open_at(hand_in(each(Phase.arranging, Phase.sliding)))
  carry_to_gap(tab, "nine of clubs")
  tab.press("u")
  expect tab.count(css(".carried")) == 1
  tab.pointer_up()
  expect drawn_rows(tab)[2] == "9s 9d 9c 2c 6h"
  carry_to_gap(tab, "six of hearts")
  tab.press("u")
  expect tab.count(css(".carried")) == 0
  tab.pointer_up()
  expect drawn_rows(tab) == sample_rows and tab.count(css(".picked")) == 0
}

test "between wagers, only a hidden card can be dragged, and only into the gap" {
  tab = open_at(checked_to_slide(2, hand_of()))
  tab.drag("ace of hearts, exposed", "your gap")
  tab.drag("nine of clubs", "six of hearts")
  expect drawn_rows(tab) == sample_rows and tab.is_visible("A card can only slide into your gap.")
  tab.drag("nine of clubs", "your gap")
  expect drawn_rows(tab) == ["Ks Kh Kd 4c 4s", "Ah Jh 8h 3h --", "9s 9d 9c 2c 6h"]

  tab.drag("six of hearts", "your gap")
  expect drawn_rows(tab) == ["Ks Kh Kd 4c 4s", "Ah Jh 8h 3h --", "9s 9d 9c 2c 6h"]
  expect tab.is_visible("You get only one slide before each column.")
  tab.drag("nine of clubs", "your gap")
  expect drawn_rows(tab) == sample_rows
}

// The dragged card is drawn a little larger, so this compares middles.
fn is_carried_over(tab: BrowserTab, place: BoundingBox) -> Bool {
  card = tab.bounding_box(css(".carried"))
  (card.x + card.width / 2.0 - place.x - place.width / 2.0).abs() < 1.0
    and (card.y + card.height / 2.0 - place.y - place.height / 2.0).abs() < 1.0
}

test "a dragged card stays under the pointer when the page scrolls, and lands where it's drawn" {
  tab = open_at(hand_of(near_flush, weak_rows), rival: "dex")
  tab.resize(800, 600)
  wait(1s)
  tab.point_at("three of spades", 10.0, 10.0)
  tab.pointer_down()
  for card in ["four of hearts", "nine of hearts"] { tab.point_at(card, 10.0, 10.0) }
  held_at = tab.bounding_box("nine of hearts")
  expect is_carried_over(tab, held_at)
  tab.scroll_by("nine of hearts", 0.0, 240.0)
  expect tab.bounding_box("nine of hearts").y == held_at.y - 240.0 and is_carried_over(tab, held_at)

  tab.point_at("your gap", 10.0, 10.0)
  expect is_carried_over(tab, tab.bounding_box("your gap"))
  tab.pointer_up()
  expect drawn_rows(tab) == ["Ah Kh -- 9h 4h", "Qs Qd 7c 7d 2h", "8c 8s Jd 5c 3s"]
}

type Jolt = still | wheel_down | wheel_to_the_end | wheel_back | narrower_window

fn jolt(tab: BrowserTab, kind: Jolt) {
  match kind {
    :still => {}
    :wheel_down => tab.scroll_by(css("html"), 0.0, 90.0)
    :wheel_to_the_end => tab.scroll_by(css("html"), 0.0, 2000.0)
    :wheel_back => tab.scroll_by(css("html"), 0.0, -50.0)
    :narrower_window => tab.resize(400, 600)
  }

  wait(100ms)
}

// The pointer keeps hold of the same point of the card, which is 10 pixels in from its corner.
fn expect_held_at(tab: BrowserTab, x: F64, y: F64) {
  size = tab.bounding_box(css("#slot-0"))
  expect is_carried_over(tab, BoundingBox { ..size, x: x - 10.0, y: y - 10.0 })
}

test "however the table moves under a drag, the card is at the pointer, and lands on the slot there" {
  set_time_limit(120s)
  tab = open_at(hand_of())
  tab.resize(800, 600)
  wait(1s)
  tab.point_at("four of spades", 10.0, 10.0)
  tab.pointer_down()
  tab.point_at("king of hearts", 10.0, 10.0)
  start = tab.bounding_box("king of hearts")
  for kind in [each(Jolt.all), each(Jolt.wheel_back, Jolt.wheel_down)] {
    jolt(tab, kind)
    expect_held_at(tab, start.x + 10.0, start.y + 10.0)
  }

  tab.point_at("jack of hearts", 10.0, 10.0)
  expect is_carried_over(tab, tab.bounding_box("jack of hearts"))
  tab.pointer_up()
  expect drawn_rows(tab) == ["Ks Kh Kd 4c Jh", "Ah 4s 8h 3h 9c", "9s 9d -- 2c 6h"]
}

test "a card that's held at the window's foot doesn't make the page any longer" {
  tab = open_at(hand_of())
  tab.resize(800, 600)
  tab.point_at("king of spades", 10.0, 10.0)
  tab.pointer_down()
  for x in [30.0, 40.0] { tab.point_at(css("html"), x, 590.0) }
  for _ in 0..3 { jolt(tab, :wheel_to_the_end) }
  page = tab.bounding_box(css("html"))
  expect page.y + page.height > 599.0
  expect_held_at(tab, 40.0, 590.0)
}
