// A step can't be taken back, so one gesture never does more than its first press did.
import test_tabs { BrowserTab, css, wait }
import ./rules/hand { Phase }
import ./rules/samples { hand_in, hand_of }
import ./saved_match { storage_key }
import ./table_helpers { open_at, prompt, silence }

with test_tabs

// What's saved, and what's chosen but not yet confirmed.
fn state_of(tab: BrowserTab) -> (Text?, List<Text>, List<Text>) {
  (tab.stored(:local, storage_key), prompt(tab), tab.texts(css("[aria-pressed=true], .picked")))
}

fn open_in_each_phase() -> BrowserTab {
  phase = each(Phase.arranging, Phase.betting, Phase.answering, Phase.sliding, Phase.showdown)
  tab = open_at(hand_in(phase))
  silence(tab)
  tab
}

test "holding N locks in, and doesn't go on to play the hand" {
  tab = open_at(hand_of())
  tab.key_down("n")
  for _ in 0..20 {
    wait(100ms)
    tab.key_repeat("n")
  }

  expect prompt(tab)[0] == "Wager 1 of 4"
}

test "in any phase, a key that's held does no more than it did as it went down" {
  set_time_limit(120s)
  tab = open_in_each_phase()
  for key in ["1", "2", "3", "s", "r", "escape", "?", "escape", "n", "enter", "space"] {
    tab.key_down(key)
    pressed = state_of(tab)
    for _ in 0..2 {
      wait(600ms)
      tab.key_repeat(key)
      expect state_of(tab) == pressed
    }

    tab.key_up(key)
    tab.focus(if tab.count(css("dialog")) == 0 { css("#advance") } else { "Close" })
  }
}

test "a double click on Lock in exposes one column, and doesn't skip the wager" {
  tab = open_at(hand_of())
  tab.double_click("Lock in")
  expect prompt(tab)[0] == "Wager 1 of 4"
  expect tab.texts(css(".rivals text")) == ["A", "6", "Q"]
  expect tab.texts(css(".lane:first-child .choices button")) == ["Check", "1", "2"]
  expect tab.is_disabled("nine of clubs")
}

test "a slow double click doesn't skip the wager either" {
  tab = open_at(hand_of())
  tab.click("Lock in")
  wait(450ms)
  tab.click(css("#advance"))
  expect prompt(tab)[0] == "Wager 1 of 4"
}

test "in any phase, two clicks within half a second are one step, and a later click is another" {
  set_time_limit(120s)
  tab = open_in_each_phase()
  tab.click(css("#advance"))
  clicked = state_of(tab)
  for _ in 0..7 {
    wait(70ms)
    tab.click(css("#advance"))
    expect state_of(tab) == clicked
  }

  // After a deal, Lock in waits until a whole second has passed.
  wait(if tab.is_visible("Lock in") { 520ms } else { 70ms })
  tab.click(css("#advance"))
  expect state_of(tab) != clicked
}
