// The page wrote this save before it kept histories, at hand 2's first wager.
import test_tabs { BrowserTab, css, open_blank_tab }
import ./session { storage_key }
import ./table_helpers { drawn_rows, prompt, stacks }

with test_tabs

const old_save: Str = embed "golden/before_histories.json"

fn open_old_save() -> BrowserTab {
  tab = open_blank_tab()
  tab.store(:local, storage_key, old_save)
  tab.visit("/")
  tab
}

test "a match that was saved with no histories has the same cards, chips and record" {
  tab = open_old_save()
  expect drawn_rows(tab) == ["Qc 8c 7c 3c 2c", "Jd 9d 8d 4d 3d", "6s 6d 10s 3h --"]
  expect tab.texts(css(".rivals text")) == ["9", "gap", "3"]
  expect stacks(tab) == ["68", "112"] and prompt(tab)[0] == "Wager 1 of 4"
  tab.click("Leave")
  tab.click("Resign")
  expect tab.texts(css("article small")) == ["Won 0, lost 1", "Not played yet", "Won 0, lost 1"]
}
