// All that's saved in the browser: the match on the table, and how the earlier ones ended.
import json { Json }
import random
import ./dealing { Seeds, is_dealt }
import ./game { Game, is_new_match, is_next_hand, is_step }
import ./rival/tactics
import ./rival/characters { Rival }
import ./rules/hand { Refusal }
import ./rules/pots { Side }
import ./rules/steps { Step, is_legal }

pub data Record { won: Int = 0, lost: Int = 0, drawn: Int = 0 }

pub fn Record.summary(self) -> Text {
  if self == (Record {}) { return "Not played yet" }
  if @drawn == 0 { "Won {@won}, lost {@lost}" } else { "Won {@won}, lost {@lost}, drawn {@drawn}" }
}

// Everything that you can do to what's saved.
pub type Move = start(Rival) | step(Step) | deal_next | leave

pub type Career { pub readonly game: Game? = none, records: Map<Rival, Record> = Map() }
pub Career is Json

// The same saved text, read without its match.
pub type Records { records: Map<Rival, Record> = Map() }
pub Records is Json

pub fn Records.new() -> Records { Records {} }

pub fn Career.new(earlier: Records) -> Career { Career { records: earlier.records } }

pub fn Career.record(self, rival: Rival) -> Record { @records.get(rival) else Record {} }

pub fn Career.make(edit self, move: Move, seeds: Seeds) {
  claim succeeds == is_allowed(move, old @game)
  claim if succeeds { is_move(move, self, old self) } else { identical(self, old self) }

  // No match is dodged or counted twice.
  claim every rival: Rival {
    @matches_begun(rival)
      == (old self).matches_begun(rival) + if succeeds and move == :start(rival) { 1 } else { 0 }
  }

  // A new hand is just what the seeds deal, and the rival bets once, on the whim that it's given.
  claim if succeeds and move is :start(_) | :deal_next {
    @game is some(game) and is_dealt(game.hand, seeds)
  }

  claim before tactics.choose_bets(whim: used) { used == seeds.whim }
  claim tactics.choose_bets.calls.size <= 1
  claim before random.new(used) {
    used == seeds.whim or (used == seeds.shuffle and move is :start(_) | :deal_next)
  }

  match move {
    :start(rival) => {
      if @is_in_match() { fail Refusal.out_of_turn }
      @game = Game(rival, seeds)
    }
    :step(step) => {
      edit game = @game else fail Refusal.out_of_turn
      game.play(step, seeds.whim)

      // A match is counted by the step that ends it, so it can't be dodged or counted twice.
      if game.is_over() { @count(game.rival, game.leader()) }
    }
    :deal_next => {
      edit game = @game else fail Refusal.out_of_turn
      game.deal_next(seeds)
    }
    // Leaving a match before its end loses it.
    :leave => if @game.take() is some(game) and not game.is_over() { @count(game.rival, :rival) }
  }
}

pub fn Career.is_in_match(self) -> Bool { @game is some(game) and not game.is_over() }

fn Career.count(edit self, rival: Rival, winner: Side?) {
  edit record = @records.get_or_insert(rival, Record {})
  match winner {
    some(:you) => record.won += 1
    some(:rival) => record.lost += 1
    none => record.drawn += 1
  }
}

spec fn is_allowed(move: Move, current: Game?) -> Bool {
  match move {
    :start(_) => current?.is_over() else true
    :step(step) => current is some(game) and is_legal(step, game.hand)
    :deal_next => current is some(game) and game.hand.phase == :showdown and not game.is_over()
    :leave => true
  }
}

// All that a move does, to the match and to the records.
pub spec fn is_move(move: Move, later: Career, earlier: Career) -> Bool {
  changes_match = match (move, later.game, earlier.game) {
    (:start(rival), some(game), _) => is_new_match(game, rival)
    (:step(step), some(game), some(before)) => is_step(step, game, before)
    (:deal_next, some(game), some(before)) => is_next_hand(game, before)
    (:leave, none, _) => true
    else => false
  }

  is_allowed(move, earlier.game)
    and changes_match
    and every rival: Rival { is_counted(rival, later, earlier) }
}

// A record changes only as a match against that rival ends. More than half the chips win it.
spec fn is_counted(rival: Rival, later: Career, earlier: Career) -> Bool {
  (now, before) = (later.record(rival), earlier.record(rival))
  added = (now.won - before.won, now.lost - before.lost, now.drawn - before.drawn)
  if not earlier.is_playing(rival) or later.is_playing(rival) { return added == (0, 0, 0) }
  ended = later.game else return added == (0, 1, 0)
  chips = ended.stack(:you)
  added == if chips > 100 { (1, 0, 0) } else if chips < 100 { (0, 1, 0) } else { (0, 0, 1) }
}

spec fn Career.is_playing(self, rival: Rival) -> Bool {
  @game is some(game) and game.rival == rival and not game.is_over()
}

spec fn Career.matches_begun(self, rival: Rival) -> Int {
  record = @record(rival)
  record.won + record.lost + record.drawn + if @is_playing(rival) { 1 } else { 0 }
}
