// The page wrote this save before it kept histories, at hand 2's first wager.
import test_tabs { css }
import ./rules/samples { hand_of }
import ./table_helpers {
  confirm, drawn_rows, open_at, open_saved, play_hand, prompt, records, silence, stacks,
}
import ./wording { signed }

with test_tabs

const old_save: Str = embed "golden/before_histories.json"

test "a match that was saved with no histories has the same cards, chips and record" {
  tab = open_saved(old_save)
  expect drawn_rows(tab) == ["Qc 8c 7c 3c 2c", "Jd 9d 8d 4d 3d", "6s 6d 10s 3h --"]
  expect tab.texts(css(".rivals text")) == ["9", "gap", "3"]
  expect stacks(tab) == ["68", "112"] and prompt(tab)[0] == "Wager 1 of 4"
  tab.click("Leave")
  tab.click("Resign")
  expect records(tab) == ["Won 0, lost 1", "Not played yet", "Won 0, lost 1"]
}

test "it plays on, and only the hands that were locked in since have a look back" {
  set_time_limit(120s)
  tab = open_saved(old_save)
  silence(tab)
  play_hand(tab)
  tab.click("Look back")
  expect tab.is_visible("Hand 2 has no look back")
  tab.click("Close")
  gain = (stacks(tab)[0].to_int() else panic("a stack is a number")) - 78
  confirm(tab, "Deal hand 3")
  play_hand(tab)
  expect tab.texts(css(".progress button"))[..2] == ["−22", signed(gain)]
  for number in 1..=2 {
    tab.click(css(".progress li:nth-child({number}) button"))
    expect tab.is_visible("Hand {number} has no look back")
    tab.press("escape")
  }

  tab.click(css(".progress li:nth-child(3) button"))
  expect tab.is_visible("Moment 1 of 10")
}

test "a hand that was saved before its lock-in gets a whole look back" {
  tab = open_at(hand_of())
  silence(tab)
  play_hand(tab)
  tab.click("Look back")
  expect tab.is_visible("Moment 1 of 10")
}
