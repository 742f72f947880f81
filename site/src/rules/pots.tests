fn totals(pots: Pots) -> List<Int> { pots.rows.map(pot => pot.total()) }
fn stacks(pots: Pots) -> (Int, Int) { (pots.stack(:you), pots.stack(:rival)) }

test "both sides ante into each row" {
  pots = Pots(120)
  expect totals(pots) == [10, 6, 4] and stacks(pots) == (110, 70)
}

test "the lower bettor has to answer, and a bet that isn't called goes back" {
  var pots = Pots(100)
  pots.bet([8, 2, 3], [4, 5, 3])
  expect pots.rows.map(pot => pot.standing) == [:waiting_for(:rival), :waiting_for(:you), :level]
  expect totals(pots) == [22, 13, 10] and stacks(pots) == (77, 78)

  pots.answer(:rival, 0, false)
  pots.answer(:you, 1, true)
  expect pots.rows.map(pot => pot.standing) == [:folded_by(:rival), :level, :level]
  expect totals(pots) == [18, 16, 10] and stacks(pots) == (78, 78)
}

test "nobody can answer for the other side, or bet on a folded row" {
  var pots = Pots(100)
  pots.bet([2, 0, 0], [0, 0, 0])
  pots.answer(:you, 0, true)
  expect pots.is_waiting()
  pots.answer(:rival, 0, false)
  pots.bet([4, 0, 0], [4, 0, 0])
  expect totals(pots) == [10, 6, 4]
}

test "the shorter stack is shared among the open rows" {
  var pots = Pots(each(17, 183))
  expect pots.affordable_bet() == 2
  pots.bet([2, 0, 0], [0, 0, 0])
  pots.answer(:rival, 0, false)
  expect pots.affordable_bet() == 3
  expect Pots(10).affordable_bet() == 0
}
