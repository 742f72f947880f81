// The game goes on when nothing can be saved, so the warning mustn't get in its way.
import test_tabs { BrowserTab, css, open_tab, role, wait }
import ./rules/hand { Phase }
import ./rules/samples { hand_in, hand_of }
import ./table_helpers { confirm, drawn_rows, open_at, prompt }

with test_tabs

const warning = "Your changes couldn't be saved on this device."

test "the game goes on when it can't be saved" {
  tab = open_at(hand_of())
  tab.set_storage_full(true)
  confirm(tab, "Lock in")
  expect prompt(tab)[0] == "Wager 1 of 4"
  confirm(tab, "Check all")
  expect tab.count(css(".news")) == 3
}

fn expect_warning_beside_buttons(tab: BrowserTab, height: Int) {
  for distance in [-2000.0, 100.0, 2000.0] {
    tab.scroll_by(css("html"), 0.0, distance)
    box = tab.bounding_box(role(:alert))
    expect not tab.bounding_boxes(css("#dock .buttons button")).any(button => button.overlaps(box))
    expect 0.0 <= box.y <= F64(height) - box.height
  }
}

test "the warning covers none of the bar's buttons, and Dismiss closes it" {
  set_time_limit(120s)
  (width, height) = each((390, 664), (320, 568), (844, 390))
  tab = open_tab("/")
  tab.resize(width, height)
  tab.set_storage_full(true)
  tab.tap("Play Dex")
  wait(1s)
  expect tab.has_text(role(:alert), warning)
  expect_warning_beside_buttons(tab, height)

  tab.scroll_by(css("html"), 0.0, -2000.0)
  dealt = drawn_rows(tab)
  tab.tap("Suggest")
  expect drawn_rows(tab) != dealt
  tab.tap("Dismiss")
  expect tab.count(role(:alert)) == 0
}

test "in any phase and any window, it stays in view and clear of the buttons" {
  set_time_limit(120s)
  phase = each(Phase.arranging, Phase.betting, Phase.answering, Phase.sliding, Phase.showdown)
  tab = open_at(hand_in(phase))
  tab.set_storage_full(true)

  // Muting is saved, so it brings the warning without leaving the phase.
  tab.click("Mute")
  for (width, height) in [
    (320, 568), (480, 320), (667, 375), (800, 600), (1000, 520), (1280, 720),
  ] {
    tab.resize(width, height)
    expect_warning_beside_buttons(tab, height)
  }
}
