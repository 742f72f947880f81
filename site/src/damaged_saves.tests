// A save may have been written by another version of the page, or by hand.
import test_tabs { css, open_blank_tab }
import ./looking_back/histories { folded_hand }
import ./rules/samples { checked_to, hand_of }
import ./saved_match { storage_key }
import ./table_helpers { click_and_wait, confirm, open_after, open_at, records, saved_at, silence }

with test_tabs

const saved_records = `"records": [["odile", {"won": 3, "lost": 2, "drawn": 1}]]`
const word_bytes = ascii_set_where(c => c is 'a'..='z' | '0'..='9' | '_')

test "a saved match that breaks the rules isn't loaded" {
  tab = open_at(hand_of())
  saved = tab.stored(:local, storage_key) else panic("the match wasn't saved")
  tab.store(:local, storage_key, saved.replace(`"gap":12`, `"gap":3`))
  tab.reload()
  tab.click("Play Dex")
  expect tab.is_visible("Lock in")
}

test "nor is one that waits for the rival, since no step could move it on" {
  var hand = checked_to(1, hand_of())
  hand.bet([2, 0, 0], [0; 3])
  expect open_at(hand).is_visible("Play Dex")
}

test "a match that can't be read doesn't take your record with it, and you're told" {
  tab = open_at(hand_of())
  tab.click("Leave")
  tab.click("Resign")
  tab.click("Play Dex")
  saved = tab.stored(:local, storage_key) else panic("the match wasn't saved")
  tab.store(:local, storage_key, saved.replace(`"arranging"`, `"betting"`))
  tab.reload()
  expect records(tab) == ["Not played yet", "Won 0, lost 1", "Not played yet"]
  expect tab.is_visible("Your saved game couldn't be read in full, so any match in it has gone.")

  tab.click("Play Odile")
  tab.click("Leave")
  tab.click("Resign")
  tab.reload()
  expect records(tab) == ["Not played yet", "Won 0, lost 1", "Won 0, lost 1"]
  expect tab.count(css(".alert")) == 0
}

// Where each name, word and number starts and ends.
fn words_in(text: Str) -> List<(Int, Int)> {
  var words = List<(Int, Int)>(), at = 0
  while at < text.size {
    end = text.bytes.skip(at, word_bytes)
    if end > at { words.push((at, end)) }
    at = end + 1
  }

  words
}

test "whatever is wrong with a saved match, it's loaded or you're told, and your record stays" {
  set_time_limit(120s)
  var hand = checked_to(2, hand_of(your_chips: 60))
  hand.bet([0, 2, 4], [4, 2, 0])
  hand.answer(:rival, [false; 3])
  saved = saved_at(hand)
  tab = open_blank_tab()
  tab.visit("/")
  for (start, end) in words_in(saved)[1..] {
    word = saved[start..end]
    damage: Text = if word.to_int() is some(number) { "{number + 1}" } else { "null" }
    tab.store(
      :local,
      storage_key,
      "{saved[..start]}{damage}{saved[end..saved.size - 1]}, {saved_records}\}",
    )
    is_loaded = tab.is_visible("Leave")
    expect is_loaded != (tab.count(css(".alert")) == 1)
    if is_loaded {
      tab.click("Leave")
      click_and_wait(tab, "Resign")
    }

    expect records(tab)[2] == "Won 3, lost 2, drawn 1"
  }
}

test "a match isn't loaded if a history doesn't end with the chips that were paid" {
  tab = open_after(folded_hand())
  silence(tab)
  if each(true, false) { confirm(tab, "Deal hand 2") }
  saved = tab.stored(:local, storage_key) else panic("the match wasn't saved")
  (match_so_far, some(histories)) = saved.cut_text(`"histories"`) else panic("it has no histories")
  damaged = histories.replace(`"folded_by":"you"`, `"folded_by":"rival"`)
  tab.store(:local, storage_key, "{match_so_far}\"histories\"{damaged}")
  tab.reload()
  expect tab.count(css(".alert")) == 1 and tab.is_visible("Play Dex")
}
