// The match that's being played. It's saved after every step, so a reload neither loses a good hand
// nor escapes a bad one.
import json { Json }
import storage
import ./draft { Draft }
import ./game { Game, Step }
import ./orders { Order }
import ./rival/characters { Rival }
import ./rules/layout { Slot }

pub const storage_key = "one-card-short"

pub data Saved { game: Game? = none }
pub Saved is Json

// If another tab takes a step, this tab's draft is for a moment that has passed.
live saved = storage.slot(storage_key, Saved {}, on.outside_change: @plan = Draft {})

pub live current = @saved.value.game
pub var plan = Draft {}

live your_layout = @current.map(game => game.hand.sight(:you).own)

pub fn start(rival: Rival) { keep(Game(rival, fresh_seed())) }

// The first press picks a card up, and the second swaps it.
pub fn press(slot: Slot) {
  if @plan.picked is some(first) { swap(first, slot) } else { @plan.picked = slot }
}

fn swap(a: Slot, b: Slot) {
  layout = @your_layout else return
  var slots = layout.slots
  slots.swap(a, b)
  play(:arrange(slots))
}

pub fn lay_out(order: Order) {
  layout = @your_layout else return
  play(:arrange(order.slots(layout.cards())))
}

fn play(step: Step) {
  var game = copy @current else return
  game.play(step, fresh_seed()) catch _ { panic("the page offered a step that the rules refuse") }
  keep(game)
}

fn keep(game: Game) {
  @saved.change(it => it.game = copy game)
  @plan = Draft {}
}

fn fresh_seed() -> Int { Random.below(1 << 52) }
