// Helpers for the page tests.
import json
import test_tabs { BrowserTab, css, open_blank_tab, wait }
import ./looking_back/histories { folded_hand, latest }
import ./rules/cards { Suit }
import ./rules/hand { Hand }
import ./rules/history { History }
import ./rules/showdown { Outcome }
import ./saved_match { storage_key }

// The deals `your_sample` and `near_flush`, as `drawn_rows` reads them before any move.
pub const sample_rows: List<Text> = ["Ks Kh Kd 4c 4s", "Ah Jh 8h 3h 9c", "9s 9d -- 2c 6h"]
pub const near_flush_rows: List<Text> = ["Ah Kh 3s 9h 4h", "Qs Qd 7c 7d 2h", "8c 8s Jd 5c --"]

// Opens the page at this hand, as if it had been saved there.
pub fn open_at(hand: Hand, rival: Str = "prudence") -> BrowserTab {
  open_saved(saved_at(hand, rival: rival))
}

pub fn open_saved(saved: Str) -> BrowserTab {
  tab = open_blank_tab()
  tab.store(:local, storage_key, saved)
  tab.visit("/")
  tab
}

// A save whose chips don't add up is refused, so if the stacks aren't even, an earlier hand
// accounts for that. Before that one come `even_hands` in which every pot was split.
pub fn saved_at(hand: Hand, rival: Str = "prudence", even_hands: Int = 0) -> Text {
  lead = hand.pots.your_start - 100
  split = Outcome { winner: none, is_by_fold: false, stake: 2 }
  decided = Outcome { ..split, winner: if lead > 0 { :you } else { :rival }, stake: lead.abs() }
  var earlier = List.filled(even_hands, [split; 3])
  if lead != 0 { earlier.push([decided, split, split]) }
  json.fill(`{"game": {"rival": ?, "hand": ?, "earlier_hands": ?}}`, rival, hand, earlier)
}

// Opens the page at the end of this history, in the first hand of a match.
pub fn open_after(history: History, rival: Str = "dex") -> BrowserTab {
  saved = json.fill(
    `{"game": {"rival": ?, "hand": ?, "histories": [?, [], [], [], []]}}`,
    rival,
    history.last(),
    history,
  )

  open_saved(saved)
}

// Opens the page at the fifth hand's showdown against Dex, when you've folded every row of every
// hand. The first `forgotten` hands have no look back.
pub fn open_last_showdown(forgotten: Int = 0) -> BrowserTab {
  histories = List.filled_by(5, i => folded_hand(your_chips: 100 - 10 * i))
  saved = json.fill(
    `{"game": {"rival": "dex", "hand": ?, "earlier_hands": ?, "histories": ?}}`,
    latest(histories[4]),
    histories[..4].map(history => latest(history).outcomes()),
    List.filled_by(5, i => if i < forgotten { History() } else { histories[i] }),
  )

  open_saved(saved)
}

// Looks back at this history, and steps to a moment, counting from 1.
pub fn open_moment(history: History, moment: Int) -> BrowserTab {
  tab = open_after(history)
  tab.click("Look back")
  for _ in 1..moment { tab.press("right") }
  tab
}

// The texts of these elements in the look back, and not on the table behind it.
pub fn seen_back(tab: BrowserTab, selector: Str) -> List<Text> {
  tab.texts(css(".look-back {selector}"))
}

// A test that plays a sound needs Chromium. With none, the simulated browser may do, and it's much
// quicker.
pub fn silence(tab: BrowserTab) { tab.click("Mute") }

// Clicks, and then waits until no button would take the next click for a second tap.
pub fn click_and_wait(tab: BrowserTab, target: Str) {
  tab.click(target)
  wait(1s)
}

// Presses the main button, whatever it says.
pub fn advance(tab: BrowserTab) { click_and_wait(tab, css("#advance")) }

// Presses the main button, which has to have this label.
pub fn confirm(tab: BrowserTab, label: Str) { click_and_wait(tab, css("#advance", text: label)) }

// Takes the main button's choice at every step, until the hand's showdown.
pub fn play_hand(tab: BrowserTab) {
  while tab.count(css(".verdict")) == 0 { advance(tab) }
}

pub fn prompt(tab: BrowserTab) -> List<Text> { tab.texts(css(".prompt > *")) }
pub fn your_holdings(tab: BrowserTab) -> List<Text> { tab.texts(css(".yours .holding")) }
pub fn rival_holdings(tab: BrowserTab) -> List<Text> { tab.texts(css(".rivals .holding")) }
pub fn stacks(tab: BrowserTab) -> List<Text> { tab.texts(css(".purse strong")) }
pub fn pot_totals(tab: BrowserTab) -> List<Text> { tab.texts(css(".pot .total")) }

// Your record against each rival, as the lobby gives it.
pub fn records(tab: BrowserTab) -> List<Text> { tab.texts(css("article small")) }

// Reads your cards from their drawings, by where each one is placed.
pub fn drawn_rows(tab: BrowserTab) -> List<Text> {
  var words: List<Text> = List.filled(15, "??")
  for child in 1..=15 {
    piece = ".piece:nth-child({child})"
    style = tab.attribute(css(piece), "style") else ""
    words[digit_after("--row:", style) * 5 + digit_after("--column:", style)] =
      drawn_card(tab, piece)
  }

  List.filled_by(3, row => words[row * 5..row * 5 + 5].join(" "))
}

fn digit_after(name: Str, style: Str) -> Int {
  rest = style.cut_text(name).1 else panic("the piece has no place")
  Int(rest.trim().bytes[0] - '0')
}

// Reads the card that's drawn in an element, or "--" for the gap.
pub fn drawn_card(tab: BrowserTab, place: Str) -> Text {
  suit = Suit.all.first_where(suit => tab.count(css("{place} .{suit.name}")) == 1) else return "--"
  tab.texts(css(place))[0] + suit.name.first_bytes(1)
}
