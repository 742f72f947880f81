import test_tabs { css }
import ./rules/samples { hand_of }
import ./table_helpers { drawn_rows, open_at, sample_rows, your_holdings }

with test_tabs

test "two cards swap, and a card swaps with the gap" {
  tab = open_at(hand_of())
  expect drawn_rows(tab) == sample_rows
  tab.click("nine of clubs")
  tab.click("six of hearts")
  expect your_holdings(tab) == ["Full house, kings over fours", "Flush, ace high", "Three nines"]
  tab.click("your gap")
  tab.click("king of spades")
  expect drawn_rows(tab) == ["-- Kh Kd 4c 4s", "Ah Jh 8h 3h 6h", "9s 9d Ks 2c 9c"]
  tab.reload()
  expect drawn_rows(tab) == ["-- Kh Kd 4c 4s", "Ah Jh 8h 3h 6h", "9s 9d Ks 2c 9c"]
}

test "a card is put down by choosing it again, or by sorting" {
  tab = open_at(hand_of())
  tab.click("ace of hearts")
  expect tab.texts(css(".piece.picked")) == ["A"]
  tab.click(each("ace of hearts", "By rank"))
  expect tab.count(css(".piece.picked")) == 0
}

test "the cards can be sorted, or split for you" {
  tab = open_at(hand_of())
  tab.click("By rank")
  expect drawn_rows(tab) == ["Ah Ks Kh Kd Jh", "9s 9c 9d 8h 6h", "4s 4c 3h 2c --"]
  tab.click("By suit")
  expect drawn_rows(tab) == ["Ks 9s 4s Ah Kh", "Jh 8h 6h 3h 9c", "4c 2c Kd 9d --"]
  tab.click("Suggest")
  expect your_holdings(tab) == ["Full house, kings over fours", "Flush, ace high", "Three nines"]
}
