// What goes under a row's pot: your bet, your answer, or the news of how it went.
import ../draft { bet_choices }
import ../drafting
import ../game { Game }
import ../rival/characters { Rival }
import ../rules/layout { Row }
import ../rules/pots { Chips }
import ../rules/showdown { Outcome }
import ../wording { describe_outcome, describe_wager, lower_row_name, signed }

pub view Wager(game: Game, row: Row) {
  pot = game.hand.pots.rows[row]

  if game.hand.outcomes() is some(outcomes) {
    <Verdict outcome={outcomes[row]} rival={game.rival}/>
  } else if game.hand.phase == :betting and pot.is_open() {
    <BetChoices row={row} limit={game.hand.bet_limit()}/>
  } else if game.hand.phase != :arranging {
    <p class="news">{describe_wager(pot, game.rival)}</p>
    if pot.standing == :waiting_for(:you) { <AnswerChoices row={row} price={pot.to_call()}/> }
  }
}

view BetChoices(row: Row, limit: Chips) {
  <div class="choices">
    for amount in bet_choices(limit) {
      <Choice
        row={row}
        label={if amount == 0 { "Check" } else { "Bet {amount}" }}
        is_chosen={drafting.draft.bets[row] == amount}
        on.choose={drafting.set_bet(row, amount)}
      >
        if amount == 0 { "Check" } else { "{amount}" }
      </Choice>
    }
  </div>
}

view AnswerChoices(row: Row, price: Int) {
  calls = drafting.draft.calls[row]

  <div class="choices">
    <Choice
      row={row}
      label="Call {price}"
      is_chosen={calls}
      on.choose={drafting.set_call(row, true)}
    >
      "Call {price}"
    </Choice>
    <Choice row={row} label="Fold" is_chosen={not calls} on.choose={drafting.set_call(row, false)}>
      "Fold"
    </Choice>
  </div>
}

view Choice(row: Row, label: Str, is_chosen: Bool, children: view(), on.choose) {
  <button
    aria-label="{label} on the {lower_row_name(row)} row"
    aria-pressed={is_chosen}
    on.click={on.choose()}
  >
    children()
  </button>
}

pub view Verdict(outcome: Outcome, rival: Rival) {
  <p class="verdict" class.gained={outcome.gain() > 0} class.lost={outcome.gain() < 0}>
    "{describe_outcome(outcome, rival)} "
    <strong>{signed(outcome.gain())}</strong>
  </p>
}
