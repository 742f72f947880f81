// Opening a look back, and coming back from it.
import test_tabs { BrowserTab, css, open_tab }
import ./looking_back/histories { eventful_hand }
import ./rules/samples { match_won_by_folds }
import ./saved_match { storage_key }
import ./table_helpers {
  advance, confirm, drawn_rows, open_after, open_at, open_moment, play_hand, prompt, seen_back,
  silence, stacks,
}

with test_tabs

const first_hand = "Look back at hand 1, +11"

fn at_second_hand() -> BrowserTab {
  tab = open_after(eventful_hand())
  silence(tab)
  confirm(tab, "Deal hand 2")
  confirm(tab, "Lock in")
  tab
}

fn every_moment(tab: BrowserTab) -> List<List<Text>> {
  var moments = List<List<Text>>()
  for _ in 0..10 {
    moments.push(seen_back(tab, ":is(h2, .felt)"))
    tab.press("right")
  }

  moments
}

test "looking back in a later hand keeps your bet, ignores the game's keys and saves nothing" {
  tab = at_second_hand()
  tab.click("Bet 2 on the middle row")
  saved = tab.stored(:local, storage_key)
  tab.click(first_hand)
  for _ in 0..9 { tab.click("Next moment") }
  for key in ["n", "s", "1", "r", "?"] { tab.press(key) }
  expect tab.is_visible("Moment 10 of 10") and tab.count(css("dialog")) == 1
  tab.press("escape")
  expect tab.count(css("dialog")) == 0 and tab.is_focused(first_hand)
  expect tab.texts(css(".choices [aria-pressed=true]")) == ["Check", "2", "Check"]
  expect tab.stored(:local, storage_key) == saved
  expect tab.texts(css(".progress button")) == ["+11"] and not tab.is_visible("Look back")
}

test "Escape doesn't put back a card, even after a click on the look back's felt" {
  tab = open_after(eventful_hand())
  confirm(tab, "Deal hand 2")
  tab.click(css("#slot-3"))
  saved = tab.stored(:local, storage_key)
  tab.click(first_hand)
  tab.click(css(".story"))
  for key in ["s", "n", "right"] { tab.press(key) }
  expect tab.is_visible("Moment 2 of 10")
  tab.press("escape")
  expect tab.count(css(".picked")) == 1 and tab.stored(:local, storage_key) == saved
}

test "Undo's keys do nothing in a look back, and your moves can still be undone after it" {
  tab = open_after(eventful_hand())
  confirm(tab, "Deal hand 2")
  dealt = drawn_rows(tab)
  tab.click("By rank")
  saved = tab.stored(:local, storage_key)
  tab.click(first_hand)
  for key in ["u", "ctrl+z", "escape"] { tab.press(key) }
  expect tab.stored(:local, storage_key) == saved and drawn_rows(tab) != dealt
  tab.press("u")
  expect drawn_rows(tab) == dealt
}

test "a hand has the same moments at its showdown, in a later hand and after a reload" {
  at_showdown = every_moment(open_moment(eventful_hand(), 1))
  tab = at_second_hand()
  tab.click(first_hand)
  expect every_moment(tab) == at_showdown
  tab.reload()
  tab.click(first_hand)
  expect every_moment(tab) == at_showdown
}

test "each line of the summary opens its hand, until the rematch" {
  set_time_limit(120s)
  tab = at_second_hand()
  var paid: List<List<Text>> = [["111", "89"]]
  loop {
    play_hand(tab)
    paid.push(stacks(tab))
    advance(tab)
    if tab.is_visible("Rematch") { break }
  }

  for i, chips in paid {
    tab.click("Look back at hand {i + 1}")
    _ = every_moment(tab)
    expect seen_back(tab, ".purse strong") == chips
    tab.key_down("escape")
    tab.key_repeat("escape")
    tab.key_up("escape")
    expect tab.is_visible("Rematch") and tab.count(css("dialog")) == 1
  }

  tab.click("Rematch")
  expect tab.count(css(".progress button, dialog")) == 0
  expect not (tab.stored(:local, storage_key) else "").contains("showdown")
}

test "an arrow that's held takes one step" {
  tab = open_moment(eventful_hand(), 1)
  tab.key_down("right")
  tab.key_repeat("right")
  expect tab.is_visible("Moment 2 of 10")
}

test "a move in another tab leaves a look back open, but a new match closes it for good" {
  set_time_limit(120s)
  tab = at_second_hand()
  tab.click(first_hand)
  tab.press("right")
  other = open_tab("/")
  confirm(other, "Check all")
  expect tab.is_visible("Moment 2 of 10")
  other.click("Leave")
  other.click("Resign")
  other.click("Play Odile")
  expect tab.count(css("dialog")) == 0
  play_hand(other)
  expect tab.count(css("dialog")) == 0
  tab.press("n")
  expect prompt(tab)[0] == "Split your fourteen cards"
}

test "the whole of a line in the summary opens its hand" {
  set_time_limit(120s)
  tab = open_at(match_won_by_folds())
  confirm(tab, "Finish the match")
  total = tab.bounding_box(css("td:last-child", text: "+87"))
  dialog = tab.bounding_box(css("dialog"))
  tab.point_at(css("dialog"), total.x - dialog.x + 10.0, total.y - dialog.y + 10.0)
  tab.pointer_down()
  tab.pointer_up()
  expect tab.is_visible("Hand 1 has no look back")
}
