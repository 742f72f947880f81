import ./histories { eventful_hand, folded_hand, tied_hand }

fn stacks(scene: Scene) -> (Int, Int) { (scene.stack(:you), scene.stack(:rival)) }
fn leaders(scene: Scene) -> List<Side?> { List.filled_by(3, row => scene.leader(row)) }

test "a whole hand has ten scenes, and only the last pays the pots" {
  scenes = scenes_of(eventful_hand())
  expect scenes.map(scene => scene.event)
    == [:lock_in, :wager, :slide, :wager, :slide, :wager, :slide, :wager, :slide, :result]
  expect scenes.map(scene => Int(scene.layout(:rival).exposed)) == [1, 1, 2, 2, 3, 3, 4, 4, 5, 5]
  expect scenes.map(scene => scene.stack(:you)) == [90, 86, 86, 86, 86, 77, 77, 69, 69, 111]
  expect stacks(scenes[9]) == (111, 89)
  expect scenes[8].taker(0) is none and scenes[9].taker(0) == :you and scenes[1].taker(2) == :rival
}

test "a wager that folds every row is shown with its cards hidden and its pots unpaid" {
  scenes = scenes_of(folded_hand())
  expect scenes.map(scene => Int(scene.layout(:you).exposed)) == [1, 1, 5]
  expect scenes.map(stacks) == [(90, 90), (90, 90), (90, 110)]
}

test "who is ahead goes by the cards as they then lay, folded or not" {
  scenes = scenes_of(eventful_hand())
  expect leaders(scenes[3]) == [:rival, :you, :you]
  expect leaders(scenes[4]) == [:rival, :rival, :you]
  expect leaders(scenes_of(tied_hand())[1]) == [none, :you, :rival]
}
