// What the table says about the state of play.
import ./draft { Draft }
import ./game { Game }
import ./rival/characters { Rival }
import ./rules/cards { Card }
import ./rules/hand { Hand }
import ./rules/layout { Layout, Row, Slot, column_of, row_names, row_of }
import ./rules/pots { Pot }
import ./rules/showdown { Outcome, total_gain }

// What to do next, and the label of the button that does it.
pub data Prompt { title: Text, detail: Text, button: Text }

pub fn prompt_for(game: Game, draft: Draft) -> Prompt {
  match game.hand.phase {
    :arranging => Prompt {
      title: "Split your fourteen cards",
      detail: "Make three poker hands. Drag a card, or choose two, to swap them. The left column is exposed first.",
      button: "Lock in",
    }
    :betting => betting_prompt(game, draft)
    :answering => answering_prompt(game, draft)
    :sliding => sliding_prompt(game.hand.sight(:you).own, draft)
    :showdown => showdown_prompt(game)
  }
}

fn betting_prompt(game: Game, draft: Draft) -> Prompt {
  limit = game.hand.bet_limit()
  total = draft.bets.sum(bet => Int(bet))
  detail = if limit == 0 {
    "One stack is too short to cover a bet on each open row, so you both check."
  } else {
    "Bet up to {limit} on each row. {game.rival.title()} bets at the same time, and the lower bet must call or fold."
  }

  Prompt {
    title: "Wager {game.hand.exposed()} of 4",
    detail,
    button: if total == 0 { "Check all" } else { "Bet {total}" },
  }
}

fn answering_prompt(game: Game, draft: Draft) -> Prompt {
  var outbid = 0, price = 0, folds = 0
  for row, pot in game.hand.pots.rows {
    if pot.standing != :waiting_for(:you) { continue }
    outbid += 1
    if draft.calls[row] { price += pot.to_call() } else { folds += 1 }
  }

  button = match (price, folds) {
    (_, 0) => "Pay {price}"
    (0, _) => "Fold {rows(folds)}"
    else => "Pay {price}, fold {rows(folds)}"
  }

  Prompt {
    title: "{game.rival.title()} outbid you on {rows(outbid)}",
    detail: "Folding gives up only that row's pot, and you can still borrow its hidden cards.",
    button,
  }
}

fn rows(count: Int) -> Text {
  if count == 0 { "no rows" } else { count.with_noun("row", "rows") }
}

fn sliding_prompt(layout: Layout, draft: Draft) -> Prompt {
  next = if layout.exposed == 4 { "show down" } else { "expose column {layout.exposed + 1}" }
  title = if layout.exposed == 4 { "Last chance to move your gap" } else { "Move your gap?" }
  landing = describe_landing(layout)
  from = draft.slide else {
    detail = "Choose one of your hidden cards to slide into the gap. {landing}"
    return Prompt { title, detail, button: "Stay and {next}" }
  }

  Prompt { title, detail: "{describe_slide(layout, from)} {landing}", button: "Slide and {next}" }
}

fn describe_landing(layout: Layout) -> Text {
  if layout.is_exposed(layout.gap) { return "It lands face up, for good." }
  if column_of(layout.gap) == layout.exposed {
    "Its column is exposed next."
  } else {
    "It stays hidden for now."
  }
}

fn describe_slide(layout: Layout, from: Slot) -> Text {
  card = layout.slots[from] else panic("the gap can't slide")
  lender = lower_row_name(row_of(from))
  borrower = lower_row_name(row_of(layout.gap))
  if lender == borrower {
    return "The {card.name()} moves along the {lender} row, which stays short."
  }

  "The {card.name()} fills the {borrower} row, and leaves the {lender} row short."
}

fn showdown_prompt(game: Game) -> Prompt {
  outcomes = game.hand.outcomes() else panic("a showdown has outcomes")
  won = outcomes.count(outcome => outcome.winner == :you)
  lost = outcomes.count(outcome => outcome.winner == :rival)
  rivals_share = if lost == 0 { "none" } else { "{lost}" }
  Prompt {
    title: showdown_title(game.hand),
    detail: "You took {rows(won)}, and {game.rival.title()} took {rivals_share}.",
    button: if game.is_over() { "Finish the match" } else { "Deal hand {game.hand_number() + 1}" },
  }
}

pub fn showdown_title(hand: Hand) -> Text {
  gain = total_gain(hand.outcomes() else panic("a showdown has outcomes"))
  chips = gain.abs().with_noun("chip", "chips")
  if gain > 0 {
    "You win {chips}"
  } else if gain < 0 {
    "You lose {chips}"
  } else {
    "You break even"
  }
}

// The row that lent the card is still a secret.
pub fn describe_filled_gap(card: Card, row: Row, rival: Rival) -> Text {
  "{rival.title()} slid the {card.name()} into the {lower_row_name(row)} row."
}

// How the latest wager went on one row.
pub fn describe_wager(pot: Pot, rival: Rival) -> Text {
  match pot.standing {
    :folded_by(:you) => "You folded"
    :folded_by(:rival) => "{rival.title()} folded"
    :waiting_for(_) => "{rival.title()} bet {pot.rival_bet}"
    :level if pot.your_bet > pot.rival_bet => "{rival.title()} called your {pot.your_bet}"
    :level if pot.your_bet < pot.rival_bet => "You called {rival.title()}'s {pot.rival_bet}"
    :level if pot.your_bet > 0 => "You both bet {pot.your_bet}"
    :level => "You both checked"
  }
}

pub fn describe_outcome(outcome: Outcome, rival: Rival) -> Text {
  match (outcome.winner, outcome.is_by_fold) {
    (some(:you), false) => "Row won"
    (some(:you), true) => "{rival.title()} folded"
    (some(:rival), false) => "Row lost"
    (some(:rival), true) => "You folded"
    (none, _) => "Split pot"
  }
}

// A row's name, as it's written within a sentence.
pub fn lower_row_name(row: Row) -> Text { row_names[row].lower_ascii() }

pub fn signed(chips: Int) -> Text {
  if chips > 0 { "+{chips}" } else if chips < 0 { "−{chips.abs()}" } else { "±0" }
}
