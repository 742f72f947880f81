// The end of a match: who won it, and what each row of each hand brought you.
import fields
import icons { Icon }
import extra/data_table
import widgets/dialog
import ../game { Game }
import ../leaving
import ../rules/showdown { Outcome, total_gain }
import ../second_taps { is_meant }
import ../session
import ../wording { signed }
import ./look_back
import ./portrait { Mood, Portrait }

data Line { hand: Int, top: Text, middle: Text, bottom: Text, total: Text }
pub Line is fields.Fields

pub var is_open = false

pub fn open() { @is_open = true }
pub fn close() { @is_open = false }

pub view Summary(game: Game) {
  (title, mood) = ending(game)

  // An Escape that's still held from closing a look back mustn't close this too.
  <dialog.AlertDialog
    aria-label="The match is over"
    on.close={close()}
    on.keydown.escape={if event.repeat { event.prevent_default() }}
  >
    <div class="summary">
      <Portrait rival={game.rival} mood={mood}/>
      <h2 tabindex="-1" autofocus>{title}</h2>
      <p>
        "You finish with {game.stack(:you).with_noun("chip", "chips")} to {game.rival.title()}'s {game.stack(:rival)}."
      </p>
      <Ledger results={game.results()} on.choose={look_back.open(game, value)}/>
      <p>"Choose a hand to look back at it."</p>
      <div class="row">
        <button on.click={if is_meant(event, :in_summary) { leaving.leave() }}>
          "Choose a rival"
        </button>
        <button
          class="primary"
          on.click={if is_meant(event, :in_summary) { session.start(game.rival) }}
        >
          "Rematch"
        </button>
      </div>
    </div>
  </dialog.AlertDialog>
}

fn ending(game: Game) -> (Text, Mood) {
  match game.leader() {
    some(:you) => ("You beat {game.rival.title()}", :sour)
    some(:rival) => ("{game.rival.title()} takes the match", :pleased)
    none => ("The match is drawn", :calm)
  }
}

view Ledger(results: List<[Outcome; 3]>, on.choose: Int) {
  live lines = List.filled_by(results.size, i => line_for(i + 1, results[i]))
  live columns = ["Hand", "Top", "Middle", "Bottom", "Total"].map(label => {
    data_table.column(label.lower_ascii(), label, sortable: false, numeric: label != "Hand")
  })

  live ledger = data_table.table(@lines, line => "{line.hand}", @columns)

  <data_table.Table class="ledger" table={@ledger} label="Your chips, hand by hand" cards={false}>
    view cell(line, field) {
      if field == "hand" {
        <button
          class="link row-link"
          aria-label="Look back at hand {line.hand}"
          on.click={on.choose(line.hand)}
        >
          "{line.hand}"<Icon name={icons.history}/>
        </button>
      } else {
        "{@ledger.cell_text(line, field)}"
      }
    }
  </data_table.Table>
}

fn line_for(hand: Int, outcomes: [Outcome; 3]) -> Line {
  gains = outcomes.map(outcome => signed(outcome.gain()))
  Line {
    hand,
    top: gains[0],
    middle: gains[1],
    bottom: gains[2],
    total: signed(total_gain(outcomes)),
  }
}
