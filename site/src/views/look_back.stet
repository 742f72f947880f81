// A look back at a finished hand. It lies over the table, which stays as you left it.
import icons { Icon }
import widgets/dialog
import widgets/shortcuts { Command }
import ../game { Game }
import ../looking_back/scene { scenes_of }
import ../rival/characters { Rival }
import ../rules/history { History }
import ../saved_match
import ./past_table { PastTable }

data Finished { number: Int, history: History? }

var chosen: Finished? = none

live shown = if @chosen is some(hand) and saved_match.current is some(game) and hand.is_in(game) {
  @chosen
} else {
  none
}

// Whether the dialog that's open says that a hand has no look back.
pub live is_missing = @shown is some(hand) and hand.history is none

pub fn open(game: Game, number: Int) {
  claim never uses Storage.set

  @chosen = Finished { number, history: game.history(number) }
}

fn close() { @chosen = none }

// Another tab may have left the match, or replaced it.
fn Finished.is_in(self, game: Game) -> Bool {
  @number <= game.results().size and game.history(@number) == @history
}

pub type Shortcut = previous | next | close

pub live keys: List<Command<Shortcut>> = [
  Command { id: :previous, label: "Go to the previous moment", keys: "left" },
  Command { id: :next, label: "Go to the next moment", keys: "right" },
  Command { id: :close, label: "Return to where you were", keys: "escape" },
]

pub view LookBack(rival: Rival) {
  hand = @shown else return

  if hand.history is some(history) {
    <Moments number={hand.number} history={history} rival={rival}/>
  } else {
    <dialog.Dialog class="no-look-back" aria-label="No look back" on.close={close()}>
      <h2>"Hand {hand.number} has no look back"</h2>
      <p>"It was locked in before this page began to keep them."</p>
      <button class="primary" on.click={close()}>"Close"</button>
    </dialog.Dialog>
  }
}

view Moments(number: Int, history: History, rival: Rival) {
  // Looking back changes neither the match nor your record.
  claim never uses Storage.set

  var position = 0
  var listener = shortcuts.Listener()
  live scenes = scenes_of(history)

  fn step(by: Int) {
    if 0 <= @position + by < @scenes.size { @position += by }
  }

  fn press(key: KeyEvent) {
    shortcut = @listener.press(key, @keys) else return
    if key.repeat { return }
    match shortcut {
      :previous => step(-1)
      :next => step(1)
      :close => close()
    }
  }

  <dialog.Dialog
    class="look-back"
    aria-label="Looking back at hand {number}"
    on.close={close()}
    on.keydown={press(event)}
  >
    <div class="bar">
      <h2>"Hand {number} " <small>"Moment {@position + 1} of {@scenes.size}"</small></h2>
      // A button that's disabled would drop the focus, and the game would then hear the keys.
      <button aria-label="Previous moment" aria-disabled={@position == 0} on.click={step(-1)}>
        <Icon name={icons.arrow_left}/><span>"Previous"</span>
      </button>
      <button
        class="primary"
        aria-label="Next moment"
        aria-disabled={@position == @scenes.size - 1}
        autofocus
        on.click={step(1)}
      >
        <span>"Next"</span><Icon name={icons.arrow_right}/>
      </button>
      <button aria-label="Close" on.click={close()}>
        <Icon name={icons.x}/><span>"Close"</span>
      </button>
    </div>
    <PastTable scene={@scenes[@position]} rival={rival}/>
  </dialog.Dialog>
}
