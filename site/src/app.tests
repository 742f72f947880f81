import test_tabs { css, open_tab }
import ./rules/samples { checked_to, hand_of }
import ./table_helpers { open_at, pot_totals, rival_holdings, your_holdings }

with test_tabs

test "a deal shows your fourteen cards and your gap, and none of the rival's" {
  tab = open_tab("/")
  tab.click("Play Dex")
  expect tab.count(css(".piece .face")) == 14 and tab.count(css(".piece .gap")) == 1
  expect tab.count(css(".rivals .back")) == 15 and tab.count(css(".rivals .face")) == 0
  expect pot_totals(tab) == ["10", "6", "4"] and tab.count(css(".coin")) == 20
}

test "your rows are named in full, and the rival's by what's exposed" {
  tab = open_at(checked_to(3, hand_of()))
  expect your_holdings(tab)
    == ["Full house, kings over fours", "Four-flush, ace high", "Pair of nines"]
  expect rival_holdings(tab)
    == ["High card, ace (so far)", "High card, eight (so far)", "Pair of queens (so far)"]
  expect tab.texts(css(".rivals text")) == ["A", "Q", "8", "6", "7", "8", "Q", "gap", "Q"]
  expect tab.count(css(".rivals .diamonds")) == 3 and tab.count(css(".piece.exposed")) == 9
}

test "muting is remembered" {
  tab = open_at(hand_of())
  tab.click("Mute")
  tab.reload()
  tab.click("Unmute")
  expect tab.is_visible("Mute")
}

test "the rival remarks on a gap only once it's exposed" {
  (columns, remark) = each(
    (1, "I only bet what I can prove."),
    (2, "Do excuse the draft."),
    (3, "You've dropped a stitch, dear."),
  )
  expect open_at(checked_to(columns, hand_of())).texts(css("q")) == [remark]
}
