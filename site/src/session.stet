// The match that's being played. It's saved after every step, so a reload neither loses a good hand
// nor escapes a bad one.
import json { Json }
import storage
import ./game { Game }
import ./rival/characters { Rival }

pub const storage_key = "one-card-short"

pub data Saved { game: Game? = none }
pub Saved is Json

live saved = storage.slot(storage_key, Saved {})

pub live current = @saved.value.game

pub fn start(rival: Rival) { keep(Game(rival, fresh_seed())) }

fn keep(game: Game) { @saved.change(it => it.game = copy game) }

fn fresh_seed() -> Int { Random.below(1 << 52) }
