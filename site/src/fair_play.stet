// Proofs that the rival doesn't cheat. Each plays a step in two games that differ only in what the
// rival may not know, and compares what it did. The page never calls them.
part of game

// Whatever you have face down, and whatever you bet or slide at the same moment, the rival bets the
// same and moves its cards the same.
pub fn rival_never_peeks(
  take a: Game,
  take b: Game,
  step_a: Step,
  step_b: Step,
  whim: Int,
) -> ProofOnly<Bool> {
  proved require look_alike_to_rival(a, b)
  proved require is_legal(step_a, a.hand) and is_legal(step_b, b.hand)
  claim succeeds and result

  proof rival_sees_no_secrets(a.hand, b.hand)
  a.play(step_a, whim)
  b.play(step_b, whim)
  proof_only(
    a.hand.layout(:rival).slots == b.hand.layout(:rival).slots and every row in 0..3 {
      a.hand.pots.rows[row].rival_bet == b.hand.pots.rows[row].rival_bet
    }
  )
}

// Its calls do depend on your bets, which are on the table by then, but not on your hidden cards.
pub fn rival_calls_without_peeking(
  take a: Game,
  take b: Game,
  bets: Bets,
  whim: Int,
) -> ProofOnly<Bool> {
  proved require look_alike_to_rival(a, b) and is_legal(:bet(bets), a.hand)
  claim succeeds and result

  proof rival_sees_no_secrets(a.hand, b.hand)

  // The rival's sight is still the same once the bets are down, which is when it answers.
  (bet_a, bet_b) = (after_bets(a, bets, whim), after_bets(b, bets, whim))
  prove every row in 0..3 { bet_a.pots.rows[row] == bet_b.pots.rows[row] }
  proof rival_sees_no_secrets(bet_a, bet_b)

  a.play(:bet(bets), whim)
  b.play(:bet(bets), whim)
  prove every row in 0..3 { a.hand.pots.rows[row] == b.hand.pots.rows[row] }
  proof_only(a.hand.pots == b.hand.pots)
}

// The hand in the middle of a step, when both sides have bet and the rival has yet to answer.
fn after_bets(game: Game, bets: Bets, whim: Int) -> Hand {
  var hand = game.hand
  hand.bet(bets, rival_bets(game.rival, hand, whim))
  hand
}

spec fn look_alike_to_rival(a: Game, b: Game) -> Bool {
  a.rival == b.rival and differ_only_in_your_secrets(a.hand, b.hand)
}

// Where you outbid the rival, it has answered as it chose to with the bets on the table.
spec fn has_answered(later: Hand, rival: Rival, outbid: Hand) -> Bool {
  if not outbid.is_waiting_for(:rival) { return later.pots == outbid.pots }
  calls = rival_calls(rival, outbid)
  every row in 0..3 {
    took_answer(later.pots.rows[row], outbid.pots.rows[row], :rival, calls[row])
  }
}
