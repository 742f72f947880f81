// The keyboard's shortcuts, and what they share with the bar's buttons.
import widgets/shortcuts { Command }
import ../drafting
import ../rules/layout { Row }
import ../saved_match
import ../second_taps
import ../session
import ./carrying
import ./help

pub type Shortcut = advance | cycle(Row) | suggest | undo | put_back | ranking | rules

pub live all: List<Command<Shortcut>> = [
  Command { id: :advance, label: "Confirm, and go on to the next step", keys: "n" },
  Command { id: :cycle(0), label: "Change your bet or answer on the top row", keys: "1" },
  Command { id: :cycle(1), label: "Change it on the middle row", keys: "2" },
  Command { id: :cycle(2), label: "Change it on the bottom row", keys: "3" },
  Command { id: :suggest, label: "Suggest a split", keys: "s" },
  Command { id: :undo, label: "Undo your last move of the cards", keys: "u" },
  Command { id: :undo, label: "Undo it, as U does", keys: "mod+z" },
  Command { id: :put_back, label: "Put a card back", keys: "escape" },
  Command { id: :ranking, label: "Show the ranking", keys: "r" },
  Command { id: :rules, label: "Show the rules", keys: "?" },
]

var listener = shortcuts.Listener()

// The main button, or with no click its shortcut.
pub fn advance(click: PointerEvent?) {
  if saved_match.current is none or not second_taps.is_meant(click, :main) { return }
  session.advance()
  second_taps.note(:main_pressed)
}

// Undo also lets go of a card that's being dragged.
pub fn undo() {
  if not drafting.can_undo { return }
  carrying.cancel()
  drafting.undo()
}

pub fn press(key: KeyEvent) {
  shortcut = @listener.press(key, @all) else return

  // A key that's held would otherwise play the rest of the match.
  if key.repeat { return }
  match shortcut {
    :advance => advance(none)
    :cycle(row) => drafting.cycle_choice(row)
    :suggest => if saved_match.phase == :arranging { drafting.lay_out(:suggested) }
    :undo => undo()
    :put_back => {
      carrying.cancel()
      drafting.put_back()
    }
    :ranking => help.show(:ranking)
    :rules => help.show(:rules)
  }
}
