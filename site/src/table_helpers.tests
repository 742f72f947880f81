// Helpers for the page tests.
import json
import test_tabs { BrowserTab, css, open_blank_tab }
import ./rules/hand { Hand }
import ./session { storage_key }

// Opens the page in the first hand of a match, as if it had been saved there.
pub fn open_at(hand: Hand, rival: Str = "prudence") -> BrowserTab {
  tab = open_blank_tab()
  tab.store(:local, storage_key, json.fill(`{"game": {"rival": ?, "hand": ?}}`, rival, hand))
  tab.visit("/")
  tab
}

pub fn your_holdings(tab: BrowserTab) -> List<Text> { tab.texts(css(".yours .holding")) }
pub fn rival_holdings(tab: BrowserTab) -> List<Text> { tab.texts(css(".rivals .holding")) }
pub fn pot_totals(tab: BrowserTab) -> List<Text> { tab.texts(css(".pot .total")) }
