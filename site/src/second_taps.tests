// A tap can put another button under the finger, and a second tap there mustn't press it unseen.
import test_tabs { BoundingBox, BrowserTab, css, open_tab, wait }
import ./rules/samples { hand_in, hand_of, one_slide_from_winning }
import ./saved_match { storage_key }
import ./table_helpers {
  click_and_wait, confirm, drawn_rows, open_at, open_last_showdown, prompt, records, saved_at,
  silence,
}

with test_tabs

fn on_phone(take tab: BrowserTab) -> BrowserTab {
  tab.resize(390, 664)
  tab
}

fn is_splitting(tab: BrowserTab) -> Bool { tab.is_visible("Split your fourteen cards") }

test "Lock in ignores taps for a second after a deal, and they don't lengthen the wait" {
  set_time_limit(120s)
  deal = each("Play Dex", "Deal hand 2", "Rematch")
  tab = on_phone(match deal {
    "Play Dex" => open_tab("/")
    "Deal hand 2" => open_at(hand_in(:showdown))
    else => open_last_showdown()
  })

  if deal == "Rematch" { confirm(tab, "Finish the match") }
  tab.tap(deal)
  for pause in [600ms, 200ms] {
    wait(pause)
    tab.tap("Lock in")
  }

  wait(500ms)
  expect is_splitting(tab) and tab.count(css(".exposed, .rivals .turned")) == 0
  tab.tap("Lock in")
  expect prompt(tab)[0] == "Wager 1 of 4"
}

test "Suggest and the keys don't wait after a deal" {
  tab = open_tab("/")
  tab.click("Play Dex")
  wait(600ms)
  dealt = drawn_rows(tab)
  tab.click("Suggest")
  expect drawn_rows(tab) != dealt
  key = each("n", "enter", "space")
  tab.press_in("Lock in", key)
  expect prompt(tab)[0] == "Wager 1 of 4"
}

test "Rematch and Choose a rival ignore taps for a second after the summary opens" {
  set_time_limit(120s)
  tab = on_phone(open_last_showdown())
  tab.tap("Finish the match")
  wait(600ms)
  tab.tap(each("Rematch", "Choose a rival"))
  wait(700ms)
  expect tab.is_visible("Dex takes the match")
  if each(true, false) {
    tab.tap("Rematch")
    expect is_splitting(tab) and tab.is_visible("Hand 1 of 5")
  } else {
    tab.tap("Look back at hand 1")
    expect tab.is_visible("Moment 1 of 3")
  }
}

test "a match is counted once, however its summary is tapped" {
  set_time_limit(120s)
  tab = on_phone(open_at(one_slide_from_winning(), rival: "dex"))
  confirm(tab, "Stay and show down")
  tab.tap("Finish the match")
  wait(600ms)
  for label in ["Rematch", "Choose a rival"] { tab.tap(label) }
  wait(700ms)
  tab.tap("Choose a rival")
  expect records(tab) == ["Won 1, lost 0", "Not played yet", "Not played yet"]
}

test "Leave ignores taps for a second after a look back closes" {
  set_time_limit(120s)
  tab = on_phone(open_last_showdown())
  tab.tap("Look back")
  wait(1s)
  tab.tap("Close")
  wait(600ms)
  tab.tap("Leave")
  wait(700ms)
  expect tab.is_visible("Finish the match") and tab.count(css(".progress button")) == 5
  tab.tap("Leave")
  expect tab.is_visible("Choose your rival")
}

// A click just before the second is up does nothing, and one just after it does what it says.
fn expect_wait_of_a_second(tab: BrowserTab, label: Str) {
  before = tab.screen()
  wait(950ms)
  tab.click(label)
  wait(100ms)
  expect tab.screen() == before
  tab.click(label)
  expect tab.screen() != before
}

test "Lock in waits for a second after a deal by a key, or in another tab" {
  set_time_limit(120s)
  tab = open_at(hand_in(:showdown))
  silence(tab)
  if each(true, false) { tab.press("n") } else { open_tab("/").click("Deal hand 2") }
  expect_wait_of_a_second(tab, "Lock in")
}

test "it waits when Play finds that another tab has dealt already" {
  tab = open_tab("/")
  tab.store(:local, storage_key, saved_at(hand_of()), is_heard: false)
  tab.click("Play Dex")
  expect_wait_of_a_second(tab, "Lock in")
}

test "it doesn't wait after a move of the cards, in this tab or another" {
  tab = open_at(hand_of())
  silence(tab)
  mover = if each(true, false) { tab } else { open_tab("/") }
  mover.click("By rank")
  tab.click("Lock in")
  expect prompt(tab)[0] == "Wager 1 of 4"
}

test "once a key has locked in, the main button waits half a second, and no longer for the deal" {
  tab = open_at(hand_in(:showdown))
  silence(tab)
  open_tab("/").click("Deal hand 2")
  tab.press("n")
  wait(450ms)
  if each(true, false) { tab.press("n") } else { tab.press_in("Check all", "enter") }
  expect prompt(tab)[0] == "Wager 1 of 4"
  wait(100ms)
  tab.click("Check all")
  expect prompt(tab)[0] != "Wager 1 of 4"
}

test "the summary's buttons wait after \"no look back\" closes, but not after a look back does" {
  set_time_limit(120s)
  (tab, hand) = (open_last_showdown(forgotten: 1), each(1, 2))
  confirm(tab, "Finish the match")
  click_and_wait(tab, "Look back at hand {hand}")
  if each(true, false) { tab.click("Close") } else { tab.press("escape") }
  if hand == 1 { expect_wait_of_a_second(tab, "Rematch") } else { tab.click("Rematch") }
  expect is_splitting(tab)
}

test "the summary's buttons wait each time that it opens, but not for a key" {
  set_time_limit(120s)
  (tab, label) = (open_last_showdown(), each("Rematch", "Choose a rival"))
  confirm(tab, "Finish the match")
  tab.press("escape")
  tab.press("n")
  if each(true, false) { expect_wait_of_a_second(tab, label) } else { tab.press_in(label, "enter") }
  expect tab.count(css("dialog, .progress button")) == 0
}

test "Leave waits for a second after any dialog closes, however that's done, but not for a key" {
  set_time_limit(120s)
  (opener, closer) = each(
    ("Look back", "Close"),
    ("Look back at hand 1, −10", "Close"),
    ("Rules", "Close"),
    ("Finish the match", "Rematch"),
    ("Leave", "Keep playing"),
  )

  tab = if opener == "Leave" { open_at(hand_of()) } else { open_last_showdown(forgotten: 1) }
  click_and_wait(tab, opener)
  if each(true, false) { tab.click(closer) } else { tab.press("escape") }
  if each(true, false) {
    expect_wait_of_a_second(tab, "Leave")
  } else {
    tab.press_in("Leave", "enter")
  }

  expect tab.is_visible("Resign") or tab.is_visible("Choose your rival")
}

// The screens on which a match could be lost, or a hand dealt, and the buttons to tap on each. A
// tap on one that's behind a dialog closes that.
table Screen    | buttons: Str {
  lobby         | "button"
  showdown      | "#dock button"
  last_showdown | "header button, #dock button"
  rules         | "dialog button"
  look_back     | "dialog button"
  summary       | "dialog .row button"
  no_look_back  | ".no-look-back button, dialog .row button"
  toast         | ".toast button"
  warning       | "[role=alert] button"
}

fn open_screen(screen: Screen, width: Int, height: Int) -> BrowserTab {
  tab = match screen {
    :lobby => open_tab("/")
    :showdown => open_at(hand_in(:showdown))
    :warning => open_at(hand_of())
    else => open_last_showdown(forgotten: if screen == :no_look_back { 5 } else { 0 })
  }

  tab.set_frame_rate(4)
  tab.resize(width, height)
  if screen == :rules { click_and_wait(tab, "Rules") }
  if screen == :look_back { click_and_wait(tab, "Look back") }
  if screen is :summary | :no_look_back {
    confirm(tab, "Finish the match")
    tab.focus("Rematch")
  }

  if screen == :no_look_back { click_and_wait(tab, "Look back at hand 5") }
  if screen == :warning {
    tab.set_storage_full(true)
    click_and_wait(tab, "By rank")
  }

  if screen == :toast {
    ended = tab.stored(:local, storage_key)
    tab.store(:local, storage_key, saved_at(hand_of()))
    tab.store(:local, storage_key, ended, is_heard: false)
    click_and_wait(tab, "By rank")
  }

  tab
}

// Taps the middle of what two boxes share, whatever is on top there.
fn tap_between(tab: BrowserTab, a: BoundingBox, b: BoundingBox) {
  x = (max(a.x, b.x) + min(a.x + a.width, b.x + b.width)) / 2.0
  y = (max(a.y, b.y) + min(a.y + a.height, b.y + b.height)) / 2.0
  top = css(if tab.count(css("dialog")) == 0 { "html" } else { "dialog:last-of-type" })
  corner = tab.bounding_box(top)
  tab.finger_down(top, x - corner.x, y - corner.y)
  tab.finger_up()
}

test "whatever a tap puts under the finger, a second tap locks in no deal and discards no match" {
  set_time_limit(120s)
  (screen, (width, height)) = (each(Screen.all), each((390, 664), (844, 390)))
  tab = open_screen(screen, width, height)
  index = each(0..tab.count(css(screen.buttons)))

  // A button that's out of sight is brought to the foot of the screen.
  unscrolled = tab.bounding_boxes(css(screen.buttons))[index]
  below = unscrolled.y + unscrolled.height + 10.0 - F64(height)
  if below > 0.0 and tab.count(css("dialog")) == 0 { tab.scroll_by(css("html"), 0.0, below) }

  wait(1s)
  place = tab.bounding_boxes(css(screen.buttons))[index]
  tap_between(tab, place, place)
  wait(900ms)

  (was_splitting, look_backs) = (is_splitting(tab), tab.count(css(".progress button")))
  for button in tab.bounding_boxes(css("button")) {
    if button.overlaps(place) { tap_between(tab, place, button) }
  }

  if was_splitting { expect is_splitting(tab) }
  expect tab.count(css(".progress button")) >= look_backs
}
