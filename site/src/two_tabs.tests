// Tabs share one saved match. A tab that has been asleep may act before it hears of a change.
import test_tabs { BrowserTab, open_tab, wait }
import ./rules/samples {
  checked_to, checked_to_slide, hand_of, match_won_by_folds, near_flush, weak_rows,
}
import ./saved_match { storage_key }
import ./table_helpers { click_and_wait, confirm, drawn_rows, open_at, prompt, records, saved_at }

with test_tabs

fn save_behind(tab: BrowserTab, saved: Str) {
  tab.store(:local, storage_key, saved, is_heard: false)
}

test "a step in another tab clears a slide that was being tried in this one" {
  tab = open_at(checked_to_slide(3, hand_of()))
  tab.click("nine of clubs")
  confirm(open_tab("/"), "Stay and expose column 4")
  expect prompt(tab)[0] == "Wager 4 of 4" and drawn_rows(tab)[2] == "9s 9d -- 2c 6h"
}

test "a tab that's behind can't rearrange cards that have since been exposed" {
  tab = open_at(hand_of())
  save_behind(tab, saved_at(checked_to(3, hand_of())))
  tab.click("By rank")
  expect prompt(tab)[0] == "Wager 3 of 4" and drawn_rows(tab)[0] == "Ks Kh Kd 4c 4s"
  expect tab.is_visible("The match has moved on in another tab.")
}

test "a tab that's behind can't bring back a match that has been counted" {
  tab = open_at(hand_of())
  other = open_tab("/")
  before = other.stored(:local, storage_key) else panic("the match wasn't saved")
  other.click("Leave")
  other.click("Resign")
  resigned = other.stored(:local, storage_key) else panic("the record wasn't saved")
  other.close()

  tab.store(:local, storage_key, before)
  save_behind(tab, resigned)
  wait(1s)
  confirm(tab, "Lock in")
  expect records(tab) == ["Not played yet", "Won 0, lost 1", "Not played yet"]
}

test "a lobby that's behind can't replace a match, and so dodge its loss" {
  tab = open_tab("/")
  save_behind(tab, saved_at(checked_to(3, hand_of())))
  tab.click("Play Dex")
  expect prompt(tab)[0] == "Wager 3 of 4"
}

test "leaving a match that's over doesn't resign one that another tab has begun" {
  tab = open_at(match_won_by_folds())
  expect tab.is_visible("Finish the match")
  save_behind(tab, saved_at(hand_of()))
  tab.click("Leave")
  expect tab.is_visible("Lock in")
}

test "two tabs that resign at once lose one match, and not the next one too" {
  first = open_at(hand_of())
  second = open_tab("/")
  first.click("Leave")
  second.click("Leave")
  second.click("Resign")
  second.click("Play Dex")
  click_and_wait(first, "Resign")
  expect first.is_visible("Lock in")
  second.click("Leave")
  second.click("Resign")
  expect records(first) == ["Won 0, lost 1", "Won 0, lost 1", "Not played yet"]
}

test "a move in another tab leaves nothing to undo, so Undo never erases it" {
  (first, second) = (open_at(hand_of()), open_tab("/"))
  first.click("By rank")
  by_rank = drawn_rows(first)
  expect first.is_enabled("Undo") and second.is_disabled("Undo")
  second.click("By suit")
  expect first.is_disabled("Undo")
  second.click("Undo")
  expect drawn_rows(first) == by_rank and first.is_disabled("Undo") and second.is_disabled("Undo")
}

test "a tab that's behind can't undo over another's split or lock-in, or keep a dropped move" {
  tab = open_at(hand_of(near_flush, weak_rows))
  tab.click("By rank")
  tab.click("By suit")
  save_behind(tab, saved_at(each(hand_of(), checked_to(1, hand_of()))))
  tab.click(each("Undo", "Suggest"))
  expect drawn_rows(tab)[0] == "Ks Kh Kd 4c 4s" and tab.is_disabled("Undo")
  expect tab.is_visible("The match has moved on in another tab.")
}
