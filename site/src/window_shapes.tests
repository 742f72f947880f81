// Where one layout of the table gives way to another.
import test_tabs { css }
import ./rules/samples { checked_to, close_hand }
import ./table_helpers { open_at }

with test_tabs

test "the rival's rows lie above yours only in an upright window, and the bar follows a tall one" {
  (width, height, is_above, is_bar_in_view) = each(
    (559, 500, true, false),
    (859, 501, true, true),
    (560, 500, false, false),
    (859, 500, false, false),
    (860, 501, false, false),
  )

  tab = open_at(checked_to(1, close_hand()), rival: "dex")
  tab.resize(width, height)
  tab.scroll_by(css("html"), 0.0, -2000.0)
  for lane in 1..=3 {
    yours = tab.bounding_box(css(".lane:nth-child({lane}) .yours"))
    rivals = tab.bounding_box(css(".lane:nth-child({lane}) .rivals"))
    if is_above {
      expect rivals.x == yours.x and rivals.y + rivals.height <= yours.y
    } else {
      expect rivals.y == yours.y and yours.x + yours.width <= rivals.x
    }
  }

  bar = tab.bounding_box(css("#dock"))
  expect (0.0 <= bar.y <= F64(height) - bar.height) == is_bar_in_view
}
