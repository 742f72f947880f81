import random
import ./looking_back/scene { Scene, scenes_of }
import ./looking_back/slides { slide_in }
import ./looking_back/wagers { play_in }
import ./rival/splitting { tidy_slots }
import ./rules/samples { checked_to, hand_of }

const some_seeds = Seeds { shuffle: 1, whim: 2 }

fn seeds_from(edit rng: random.Rng) -> Seeds {
  Seeds { shuffle: rng.below(1 << 50), whim: rng.below(1 << 32) }
}

// This player splits its cards well, and then bets and calls at random.
fn careless_step(game: Game, edit rng: random.Rng) -> Step {
  sight = game.hand.sight(:you)
  match game.hand.phase {
    :betting => {
      choices = sight.bet_limit + 1
      :bet([rng.below(choices), rng.below(choices), rng.below(choices)])
    }
    :answering => :answer([rng.chance(0.8), rng.chance(0.8), rng.chance(0.8)])
    :sliding => {
      from = Slot(rng.below(15))
      :slide(if sight.own.can_slide(from) { from } else { none })
    }
    else => :lock_in
  }
}

fn play_match(rival: Rival, seed: Int) -> Game {
  var rng = random.new(seed)
  var game = Game(rival, seeds_from(edit rng))
  loop {
    game.play(:arrange(tidy_slots(game.hand.sight(:you).own.cards())), 0)
    while game.hand.phase != :showdown { game.play(careless_step(game, edit rng), rng.below(1000)) }
    if game.is_over() { return game }
    game.deal_next(seeds_from(edit rng))
  }
}

test "matches run to their end, and each rival takes chips from a careless player" {
  set_time_limit(120s)
  rival = each(Rival.prudence, Rival.dex, Rival.odile)
  var your_total = 0
  for seed in 0..8 {
    var game = play_match(rival, seed)
    expect game.results().size == 5 or not (10 <= game.stack(:you) <= 190)
    expect game.deal_next(some_seeds) fails Refusal.out_of_turn
    your_total += game.stack(:you)
  }

  expect your_total < 8 * 80
}

test "a hand can't be abandoned for a new deal" {
  var game = Game(:dex, some_seeds)
  expect game.deal_next(some_seeds) fails Refusal.out_of_turn
}

test "the rival bets the same against hidden cards, but not against exposed ones" {
  strong = hand_of("Ks Kh Kd 4c 4s  Ah Jh 8h 3h 9c  9s 9d -- 2c 6h")
  weak = hand_of("Ks Kh 2s 4c --  Ah Jh 5s 3c 9c  9s 9d 4d 2c 6h")
  for whim in 0..3 {
    expect pots_after_bets(strong, 2, whim) == pots_after_bets(weak, 2, whim)
  }

  expect pots_after_bets(strong, 4, 0).rows[0].rival_bet == 0
  expect pots_after_bets(weak, 4, 0).rows[0].rival_bet == 8
}

fn pots_after_bets(hand: Hand, columns: Int, whim: Int) -> pots.Pots {
  var game = Game { rival: :prudence, hand: checked_to(columns, hand) }
  game.play(:bet([4; 3]), whim)
  game.hand.pots
}

test "a hand's history is kept back until its showdown, and then has each step" (seed: u32) {
  set_time_limit(120s)
  var rng = random.new(seed)
  var game = Game { rival: :dex, hand: hand_of() }, seen = List<Hand>()
  game.play(:arrange(tidy_slots(game.hand.sight(:you).own.cards())), 0)
  while game.hand.phase != :showdown {
    expect game.history(1) is none
    game.play(careless_step(game, edit rng), rng.below(1000))
    if game.hand.phase != :answering { seen.push(game.hand) }
  }

  expect game.history(1) == seen
  game.deal_next(some_seeds)
  game.play(:lock_in, 0)
  expect game.history(1) == seen and [0, 2, 3, 6].all(number => game.history(number) is none)
  expect json.decode<Game>(json.encode(game)) == game
}

test "a hand that was locked in with no history never gets part of one" {
  var game = Game { rival: :dex, hand: checked_to(1, hand_of()) }, rng = random.new(1)
  while game.hand.phase != :showdown { game.play(careless_step(game, edit rng), 0) }
  expect game.history(1) is none
}

test "doing what each look back says was done plays the same match, for the same chips" {
  set_time_limit(120s)
  game = play_match(each(Rival.prudence, Rival.dex, Rival.odile), each(0..4))
  var chips = 100
  for number in 1..=game.hand_number() {
    scenes = scenes_of(game.history(number) else panic("a finished hand has a history"))
    var hand = Hand(face_down(scenes[0], :you), face_down(scenes[0], :rival), pots.Pots(chips))
    for scene in scenes {
      act_out(scene, edit hand)
      expect hand == scene.after
    }

    chips = scenes[scenes.size - 1].stack(:you)
  }

  expect chips == game.stack(:you)
}

fn face_down(scene: Scene, side: Side) -> layout.Layout {
  layout.Layout.of(scene.layout(side).slots) else panic("it isn't a layout")
}

fn act_out(scene: Scene, edit hand: Hand) {
  match scene.event {
    :lock_in => hand.lock_in()
    :wager => {
      (yours, rivals) = (plays_by(:you, scene), plays_by(:rival, scene))
      hand.bet(yours.0, rivals.0)
      if hand.is_waiting_for(:rival) { hand.answer(:rival, rivals.1) }
      if hand.is_waiting_for(:you) { hand.answer(:you, yours.1) }
    }
    :slide => hand.slide(slide_in(scene, :you)?.from, slide_in(scene, :rival)?.from)
    :result => {}
  }
}

fn plays_by(side: Side, scene: Scene) -> (Bets, Calls) {
  var bets: Bets = [0; 3], calls: Calls = [false; 3]
  for row in 0..3 {
    play = play_in(scene, side, row) else continue
    (bets[row], calls[row]) = (play.bet, play.answer == :called)
  }

  (bets, calls)
}
