// The match and your record, as the browser keeps them. Every move is saved, so a reload neither
// loses a good hand nor escapes a bad one.
import storage
import ./career { Career, Move, Record, Records, is_move }
import ./dealing { Seeds }
import ./game { Game }
import ./rival/characters { Rival }
import ./session

pub const storage_key = "one-card-short"

// The records are also read by themselves, so that they outlast a match that can't be read.
live records = storage.slot(storage_key, Records())

// If another tab takes a step, this tab's draft is for a moment that has passed.
live saved =
  storage.slot(storage_key, Career(@records.value), on.outside_change: session.start_afresh())

pub live is_unreadable = @saved.is_unreadable
pub live current = @saved.value.game
pub live is_unfinished = @saved.value.is_in_match()
pub live phase = @current?.hand.phase

pub fn record_against(rival: Rival) -> Record { @saved.value.record(rival) }

// This is the one route to storage. The move is made on the newest saved match, of which this tab
// may not have heard yet. Returns false, and makes no move, if that isn't the match you had `seen`.
pub fn save_move(move: Move, seen: Game?) -> Bool {
  claim make_if_current called

  seeds = Seeds { shuffle: Random.below(1 << 52), whim: Random.below(1 << 32) }
  @saved.change(career => make_if_current(edit career, move, seen, seeds))
}

fn make_if_current(edit career: Career, move: Move, seen: Game?, seeds: Seeds) -> Bool {
  claim result == (old career.game == seen)
  claim if result { is_move(move, career, old career) } else { identical(career, old career) }

  if career.game != seen { return false }
  career.make(move, seeds) catch _ { panic("the page offered a move that the rules refuse") }
  true
}
