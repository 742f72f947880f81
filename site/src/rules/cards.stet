// The ordinary deck of 52 cards.
import json { Json }

pub const ace = 14

// The jack, queen, king and ace are 11 to 14.
pub type Rank = Int where 2 <= it <= ace
pub type Suit = spades | hearts | clubs | diamonds
pub data Card { rank: Rank, suit: Suit }
pub Card is Json

pub const deck: List<Card> =
  List.filled_by(52, i => Card { rank: 2 + i % 13, suit: Suit.all[i / 13] })

const rank_names = [
  "two", "three", "four", "five", "six", "seven", "eight", "nine", "ten", "jack", "queen", "king",
  "ace",
]

pub fn rank_name(rank: Rank) -> Text { rank_names[rank - 2] }

pub fn rank_plural(rank: Rank) -> Text {
  if rank == 6 { "sixes" } else { "{rank_name(rank)}s" }
}

pub fn Card.name(self) -> Text { "{rank_name(@rank)} of {@suit.name}" }

// What's printed in the card's corner.
pub fn Card.index(self) -> Text {
  match @rank {
    11 => "J"
    12 => "Q"
    13 => "K"
    14 => "A"
    else => "{@rank}"
  }
}

// Reads a card that's written as players do, such as "Th" for the ten of hearts.
pub fn parse_card(word: Str) -> Card? {
  [rank, suit] = word.bytes else return none
  Card {
    rank: 2 + (try "23456789TJQKA".bytes.find(rank)),
    suit: Suit.all[try "shcd".bytes.find(suit)],
  }
}

// Reads cards that are written in the source, such as "As Kd 7c".
pub fn parse_cards(words: Str) -> List<Card> {
  words.words().list().map(word => parse_card(word) else panic("a card is misspelled"))
}
