// What each moment of a look back shows.
import test_tabs { BrowserTab, css, role }
import ./looking_back/histories {
  checked_down, eventful_hand, folded_hand, locked_in, tied_hand, wager,
}
import ./rules/samples { checked_to, close_hand, your_sample }
import ./table_helpers { drawn_card, open_moment, seen_back }

with test_tabs

// Reads one side's cards from their drawings. Those that are marked as hidden are in brackets.
fn past_rows(tab: BrowserTab, side: Str) -> List<Text> {
  List.filled_by(3, row => past_row(tab, ".look-back .lane:nth-child({row + 1}) .{side}"))
}

fn past_row(tab: BrowserTab, place: Str) -> Text {
  List.filled_by(5, column => past_card(tab, "{place} .slot:nth-child({column + 1})")).join(" ")
}

fn past_card(tab: BrowserTab, slot: Str) -> Text {
  word = drawn_card(tab, slot)
  if tab.count(css("{slot} .unseen")) == 1 { "[{word}]" } else { word }
}

test "buttons and arrow keys step through a hand either way, and stop at its ends" {
  tab = open_moment(eventful_hand(), 1)
  uses_keys = each(true, false)
  titles = [
    "Lock-in, and column 1 turns", "Wager 1", "Slide 1, and column 2 turns", "Wager 2",
    "Slide 2, and column 3 turns", "Wager 3", "Slide 3, and column 4 turns", "Wager 4",
    "Slide 4, and column 5 turns", "Result: you win 11 chips",
  ]

  for i, title in titles {
    expect seen_back(tab, "h3") == [title] and tab.is_visible("Moment {i + 1} of 10")
    if uses_keys or i == 9 { tab.press("right") } else { tab.click("Next moment") }
  }

  for i, title in reverse titles {
    expect seen_back(tab, "h3") == [title]
    if uses_keys or i == 0 { tab.press("left") } else { tab.click("Previous moment") }
  }

  expect tab.is_visible("Moment 1 of 10")
}

test "a moment has the pots, the stacks, every card and hand, and who is ahead" {
  tab = open_moment(eventful_hand(), 2)
  expect seen_back(tab, ".total") == ["14", "10", "4"]
  expect seen_back(tab, ".purse strong") == ["86", "86"]
  expect past_rows(tab, "yours")
    == ["Ah [Kh] [--] [9h] [4h]", "Qs [Qd] [7c] [7d] [3s]", "8c [8s] [Jd] [5c] [2h]"]
  expect past_rows(tab, "rivals")
    == ["5d [6s] [7s] [8d] [9c]", "10c [10s] [4c] [--] [Kd]", "Js [3c] [6d] [Ac] [10d]"]
  expect seen_back(tab, ".holding") == [
    "Four-flush, ace high", "Straight, nine high", "Two pair, queens and sevens", "Pair of tens",
    "Pair of eights", "High card, ace",
  ]
  expect seen_back(tab, ".leader") == ["Dex is ahead", "You're ahead", "You're ahead"]
  expect tab.is_visible(role(:img, "king of hearts, hidden"))
}

test "the cards are where they then lay" {
  tab = open_moment(eventful_hand(), 5)
  expect past_rows(tab, "rivals")[1..] == ["10c 10s 4c [10d] [Kd]", "Js 3c 6d [Ac] [--]"]
  expect seen_back(tab, ".rivals .holding")[1] == "Three tens"
  expect seen_back(tab, ".leader")[1] == "Dex is ahead"
  tab.press("left")
  expect past_rows(tab, "rivals")[1..] == ["10c 10s [4c] [--] [Kd]", "Js 3c [6d] [Ac] [10d]"]
  expect seen_back(tab, ".leader")[1] == "You're ahead"
}

test "the result has each row's gain, and the stacks that were paid" {
  tab = open_moment(eventful_hand(), 10)
  expect seen_back(tab, ".verdict") == ["Row won +21", "You folded −8", "You folded −2"]
  expect seen_back(tab, ".purse strong") == ["111", "89"]
  expect tab.count(css(".was-hidden")) == 0 and tab.count(css(".look-back .beaten")) == 3
}

test "only the result tints the lanes that were won, and greys the rows that lost" {
  tab = open_moment(checked_down([checked_to(1, close_hand())]), 9)
  expect seen_back(tab, ":is(.is-yours, .is-rivals, .beaten)").is_empty()
  tab.press("right")
  expect seen_back(tab, ".is-yours small") == ["Middle pot"]
  expect seen_back(tab, ".is-rivals small") == ["Bottom pot"]
  expect seen_back(tab, ".rivals .beaten text") == ["10", "10", "8", "7", "3"]
  expect seen_back(tab, ".yours .beaten text") == ["J", "7", "6", "4", "gap"]
}

test "a hand that's folded at once has three moments" {
  tab = open_moment(folded_hand(), 2)
  expect tab.is_visible("Moment 2 of 3") and tab.count(css(".was-hidden")) == 24
  expect seen_back(tab, ".purse strong") == ["90", "90"]
  tab.press("right")
  expect seen_back(tab, ".verdict strong") == ["−5", "−3", "−2"]
  expect seen_back(tab, ".purse strong") == ["90", "110"]
}

test "nobody is ahead in a tied row" {
  expect seen_back(open_moment(tied_hand(), 1), ".leader")[0] == "Tied"
}

test "a wager has both bets on each open row, any call or fold, and their marks" {
  tab = open_moment(eventful_hand(), 2)
  expect seen_back(tab, ".deed") == [
    "You checked, then called",
    "Dex bet 2",
    "You bet 2",
    "Dex checked, then called",
    "You checked, then folded the better hand",
    "Dex bet 2 from behind",
  ]

  for _ in 0..2 { tab.press("right") }
  expect seen_back(tab, ".deed")
    == ["You checked", "Dex checked", "You checked", "Dex checked", "You folded earlier"]

  for _ in 0..2 { tab.press("right") }
  expect seen_back(tab, ".deed") == [
    "You checked, then called",
    "Dex bet 6",
    "You checked, then called",
    "Dex bet 3",
    "You folded earlier",
  ]

  for _ in 0..2 { tab.press("right") }
  expect seen_back(tab, ".deed") == [
    "You bet 8",
    "Dex bet 4 from behind, then called",
    "You checked, then folded",
    "Dex bet 8",
    "You folded earlier",
  ]
  expect seen_back(tab, ".total") == ["42", "16", "4"]
  expect seen_back(tab, ".purse strong") == ["69", "69"]
}

test "bets on a tied row aren't marked" {
  tab = open_moment(tied_hand(), 2)
  expect seen_back(tab, ".deed")[..2] == ["You bet 2", "Dex bet 2"]
  expect seen_back(tab, "mark").is_empty()
}

test "your bluff and the rival's fold are marked too, but not a fold of a tied row" {
  var history = locked_in(your_sample, "2s 3s 5s 6s 7s  Ad Jd 8d 3d 9h  Qs -- Qc 5h 7d")
  wager(edit history, [2; 3], [1, 0, 0], rival_calls: [false; 3])
  expect seen_back(open_moment(history, 2), ".deed") == [
    "You bet 2",
    "Dex bet 1 from behind, then folded",
    "You bet 2",
    "Dex checked, then folded",
    "You bet 2 from behind",
    "Dex checked, then folded the better hand",
  ]
}

test "a slide has each side's card and its places, and your best choice" {
  tab = open_moment(eventful_hand(), 3)
  missed = "Your best choice was to slide the two of hearts, 14 chips better."
  expect seen_back(tab, ".story p") == ["You stayed.", "Dex stayed.", missed]

  for _ in 0..2 { tab.press("right") }
  expect seen_back(tab, ".story p") == [
    "You stayed.",
    "Dex slid the ten of diamonds from bottom column 5 to middle column 4. secret",
    missed,
  ]
  expect seen_back(tab, ".moved") == ["10", "gap"]

  for _ in 0..2 { tab.press("right") }
  expect seen_back(tab, ".story p") == [
    "You slid the two of hearts from bottom column 5 to top column 3.",
    "Dex stayed.",
    "Your slide was your best choice.",
  ]

  for _ in 0..2 { tab.press("right") }
  expect seen_back(tab, ".story p")
    == ["You stayed.", "Dex stayed.", "Staying was your best choice."]
}

test "among equal choices, staying comes first, and then the leftmost card" {
  (rivals_card, best) = each(("5c", "slide the eight of diamonds"), ("3c", "stay"))
  expect seen_back(open_moment(tied_hand(rivals_card), 3), ".story p") == [
    "You slid the queen of clubs from middle column 2 to bottom column 5. secret",
    "Dex stayed.",
    "Your best choice was to {best}, 6 chips better.",
  ]
}

test "if your final rows do as well as any split, no other is shown" {
  tab = open_moment(eventful_hand(), 10)
  expect seen_back(tab, ".hindsight")
    == ["Your final rows net +4 for the antes, and no split does better."]
  expect tab.count(css(".best-split")) == 0
}

test "a better split is shown with your own cards, and its net beside yours" {
  tab = open_moment(folded_hand(), 3)
  expect seen_back(tab, ".hindsight")
    == ["Your final rows net −6 for the antes, and your best split nets +10."]
  expect seen_back(tab, "figcaption b") == ["Top +5", "Middle +3", "Bottom +2"]

  rows = List.filled_by(3, row => past_row(tab, ".best-split figure:nth-of-type({row + 1})"))
  expect rows[0] == "Ah Kh 9h 4h 2h"
  expect rows.join(" ").words().list().sorted()
    == past_rows(tab, "yours").join(" ").words().list().sorted()
}
