// All that's saved in the browser: the match on the table, and how the earlier ones ended.
import json { Json }
import ./game { Game }
import ./rival/characters { Rival }
import ./rules/pots { Side }

pub data Record { won: Int = 0, lost: Int = 0, drawn: Int = 0 }

pub fn Record.summary(self) -> Text {
  if self == (Record {}) { return "Not played yet" }
  if @drawn == 0 { "Won {@won}, lost {@lost}" } else { "Won {@won}, lost {@lost}, drawn {@drawn}" }
}

pub data Career { game: Game? = none, records: Map<Rival, Record> = Map() }
pub Career is Json

pub fn Career.record(self, rival: Rival) -> Record { @records.get(rival) else Record {} }

// A match is counted by the step that ends it, so it can't be dodged or counted twice.
pub fn Career.keep(edit self, game: Game) {
  if game.is_over() and @is_in_match() { @count(game.rival, game.leader()) }
  @game = game
}

// Leaving a match before its end loses it.
pub fn Career.leave(edit self) {
  if @game.take() is some(game) and not game.is_over() { @count(game.rival, :rival) }
}

pub fn Career.is_in_match(self) -> Bool { @game is some(game) and not game.is_over() }

fn Career.count(edit self, rival: Rival, winner: Side?) {
  edit record = @records.get_or_insert(rival, Record {})
  match winner {
    some(:you) => record.won += 1
    some(:rival) => record.lost += 1
    none => record.drawn += 1
  }
}
