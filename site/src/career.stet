// All that's saved in the browser: the match on the table, and how the earlier ones ended.
import json { Json }
import ./game { Game }
import ./rival/characters { Rival }
import ./rules/hand { Refusal }
import ./rules/pots { Side }
import ./rules/steps { Step }

pub data Record { won: Int = 0, lost: Int = 0, drawn: Int = 0 }

pub fn Record.summary(self) -> Text {
  if self == (Record {}) { return "Not played yet" }
  if @drawn == 0 { "Won {@won}, lost {@lost}" } else { "Won {@won}, lost {@lost}, drawn {@drawn}" }
}

// Everything that you can do to what's saved.
pub type Move = start(Rival) | step(Step) | deal_next | leave

pub type Career { pub readonly game: Game? = none, records: Map<Rival, Record> = Map() }
pub Career is Json

pub fn Career.new() -> Career { Career {} }

pub fn Career.record(self, rival: Rival) -> Record { @records.get(rival) else Record {} }

// `seed` is for the shuffle if the move deals, and otherwise for the rival's bluffs.
pub fn Career.make(edit self, move: Move, seed: Int) {
  match move {
    :start(rival) => {
      if @is_in_match() { fail Refusal.out_of_turn }
      @game = Game(rival, seed)
    }
    :step(step) => {
      edit game = @game else fail Refusal.out_of_turn
      game.play(step, seed)

      // A match is counted by the step that ends it, so it can't be dodged or counted twice.
      if game.is_over() { @count(game.rival, game.leader()) }
    }
    :deal_next => {
      edit game = @game else fail Refusal.out_of_turn
      game.deal_next(seed)
    }
    // Leaving a match before its end loses it.
    :leave => if @game.take() is some(game) and not game.is_over() { @count(game.rival, :rival) }
  }
}

pub fn Career.is_in_match(self) -> Bool { @game is some(game) and not game.is_over() }

fn Career.count(edit self, rival: Rival, winner: Side?) {
  edit record = @records.get_or_insert(rival, Record {})
  match winner {
    some(:you) => record.won += 1
    some(:rival) => record.lost += 1
    none => record.drawn += 1
  }
}
