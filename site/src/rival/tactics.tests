import ../rules/cards { parse_cards }
import ../rules/ranking { strength_of }
import ../rules/samples { checked_to, hand_of }

// Against your sample, these are a sure winner, a sure loser, and a pair that needs the last queen.
const lopsided = "2d 3d 4d 5d 6d  2s 3c 7h Js Qd  Qs Qc 5s 8c --"

test "a reading knows what's certain, and that four hearts usually mean five" {
  reading = read_row(checked_to(4, hand_of()).sight(:rival), 1)
  expect reading.chance_for(strength_of(parse_cards("2s 2h 2c 3d 3s"))) == 1.0
  expect reading.chance_for(strength_of(parse_cards("As Ad Kc 9d"))) == 0.0
  expect 0.0 < reading.chance_for(strength_of(parse_cards("6c 7s 8c 9h Ts"))) < 0.3
}

test "a rival borrows the card that wins a row, from a row that's lost anyway" {
  sight = checked_to(4, hand_of(rivals: lopsided)).sight(:rival)
  expect choose_slide(sight) == 9
}

test "Prudence never bluffs a lost row, and Dex often does" {
  sight = checked_to(4, hand_of(rivals: lopsided)).sight(:rival)
  whims = List.filled_by(100, whim => Int(whim))
  expect whims.all(whim => choose_bets(:prudence, sight, whim)[..2] == [8, 0])
  expect 25 <= whims.count(whim => choose_bets(:dex, sight, whim)[1] == 8) <= 55
}

test "every rival calls with a sure winner, and folds a sure loser" {
  var hand = checked_to(4, hand_of(rivals: lopsided))
  hand.bet([8, 8, 0], [0; 3])
  for rival in Rival.all {
    expect choose_calls(rival, hand.sight(:rival))[..2] == [true, false]
  }
}

test "a rival keeps a decoy open until its last chance, and bets as if it were filled" {
  hand = hand_of(rivals: "2d -- 4d 5d 6d  2s 3c 7h Js 3d  Qs Qc 5s 8c Qd")
  slides = [1, 2, 3, 4].map(columns => choose_slide(checked_to(columns, hand).sight(:rival)))
  expect slides == [none, none, none, 9]
  expect choose_bets(:prudence, checked_to(4, hand).sight(:rival), 0)[0] == 8
}
