import test_tabs { css, open_tab }
import ./rules/hand { Hand, Phase }
import ./rules/samples { checked_to, hand_of }
import ./table_helpers { open_at, pot_totals, rival_holdings, your_holdings }

with test_tabs

test "a deal shows your fourteen cards and your gap, and none of the rival's" {
  tab = open_tab("/")
  tab.click("Play Dex")
  expect tab.count(css(".piece .face")) == 14 and tab.count(css(".piece .gap")) == 1
  expect tab.count(css(".rivals .back")) == 15 and tab.count(css(".rivals .face")) == 0
  expect pot_totals(tab) == ["10", "6", "4"] and tab.count(css(".coin")) == 20
}

test "your rows are named in full, and the rival's by what's exposed" {
  tab = open_at(checked_to(3, hand_of()))
  expect your_holdings(tab)
    == ["Full house, kings over fours", "Four-flush, ace high", "Pair of nines"]
  expect rival_holdings(tab)
    == ["High card, ace (so far)", "High card, eight (so far)", "Pair of queens (so far)"]
  expect tab.texts(css(".rivals text")) == ["A", "Q", "8", "6", "7", "8", "Q", "gap", "Q"]
  expect tab.count(css(".rivals .diamonds")) == 3 and tab.count(css(".piece.exposed")) == 9
}

test "muting is remembered" {
  tab = open_at(hand_of())
  tab.click("Mute")
  tab.reload()
  tab.click("Unmute")
  expect tab.is_visible("Mute")
}

test "the rival remarks on a gap only once it's exposed" {
  (columns, remark) = each(
    (1, "I only bet what I can prove."),
    (2, "Do excuse the draft."),
    (3, "You've dropped a stitch, dear."),
  )
  expect open_at(checked_to(columns, hand_of())).texts(css("q")) == [remark]
}

test "until the showdown, the page is the same whatever the rival has face down" {
  (columns, phase) = (each(1, 3), each(Phase.betting, Phase.answering, Phase.sliding))
  strong = played_to(columns, phase, "Ad Qd 8d 5d 2d  6c 7s 8c 9h Ts  Qs Qc 3s Qh --")
  weak = played_to(columns, phase, "Ad Qd 8d -- 2s  6c 7s 8c Jd 2h  Qs Qc 3s 5c 7d")
  expect strong.phase == phase and all_that_shows(strong) == all_that_shows(weak)
}

fn played_to(columns: Int, phase: Phase, rivals: Str) -> Hand {
  var hand = checked_to(columns, hand_of(rivals: rivals))
  if phase != :betting {
    hand.bet([0; 3], if phase == :answering { [2; 3] } else { [0; 3] })
  }

  hand
}

fn all_that_shows(hand: Hand) -> List<Text> {
  tab = open_at(hand)
  var shown: List<Text> = [tab.screen()]
  shown.push(
    tab.attribute(css(".portrait > :last-child"), "d") else panic("the rival has no mouth")
  )
  for lane in 1..=3 {
    for slot in 1..=5 {
      place = ".lane:nth-child({lane}) .rivals .slot:nth-child({slot})"
      classes = tab.attribute(css(place), "class") else panic("a slot has no class")
      shown.push("{tab.name_of(css(place))} {classes} {tab.count(css("{place} *"))}")
    }
  }

  tab.close()
  shown
}

test "nothing that's pressed at random breaks the page" {
  set_time_limit(120s)
  open_at(checked_to(each(1, 4), hand_of())).run_random_steps(80)
}
