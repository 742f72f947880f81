// The end of a match: who won it, and what each row of each hand brought you.
import fields
import extra/data_table
import widgets/dialog
import ../game { Game }
import ../rules/showdown { Outcome, total_gain }
import ../session
import ../wording { signed }
import ./portrait { Mood, Portrait }

data Line { hand: Int, top: Text, middle: Text, bottom: Text, total: Text }
pub Line is fields.Fields

pub view Summary(game: Game) {
  (title, mood) = ending(game)

  <dialog.AlertDialog aria-label="The match is over" on.close={session.close_summary()}>
    <div class="summary">
      <Portrait rival={game.rival} mood={mood}/>
      <h2 tabindex="-1" autofocus>{title}</h2>
      <p>
        "You finish with {game.stack(:you).with_noun("chip", "chips")} to {game.rival.title()}'s {game.stack(:rival)}."
      </p>
      <Ledger results={game.results()}/>
      <div class="row">
        <button on.click={session.leave()}>"Choose a rival"</button>
        <button class="primary" on.click={session.start(game.rival)}>"Rematch"</button>
      </div>
    </div>
  </dialog.AlertDialog>
}

fn ending(game: Game) -> (Text, Mood) {
  match game.leader() {
    some(:you) => ("You beat {game.rival.title()}", :sour)
    some(:rival) => ("{game.rival.title()} takes the match", :pleased)
    none => ("The match is drawn", :calm)
  }
}

view Ledger(results: List<[Outcome; 3]>) {
  live lines = List.filled_by(results.size, i => line_for(i + 1, results[i]))
  live columns = ["Hand", "Top", "Middle", "Bottom", "Total"].map(label => {
    data_table.column(label.lower_ascii(), label, sortable: false, numeric: label != "Hand")
  })

  live ledger = data_table.table(@lines, line => "{line.hand}", @columns)

  <data_table.Table class="ledger" table={@ledger} label="Your chips, hand by hand" cards={false}/>
}

fn line_for(hand: Int, outcomes: [Outcome; 3]) -> Line {
  gains = outcomes.map(outcome => signed(outcome.gain()))
  Line {
    hand,
    top: gains[0],
    middle: gains[1],
    bottom: gains[2],
    total: signed(total_gain(outcomes)),
  }
}
