// The table has a lane for each row, with your cards, the pot and the rival's cards.
import ../game { Game }
import ../rules/layout { Row, row_names }
import ../rules/sight { Sight }
import ./dock { Dock }
import ./pot { PotTotal }
import ./rival_cards { RivalRow }
import ./your_cards { YourCards, YourRow }

pub view CardTable(game: Game) {
  live sight = game.hand.sight(:you)

  <main class="table">
    <div class="lanes">
      for row in 0..3 { <Lane sight={@sight} row={row}/> }
      <YourCards layout={@sight.own}/>
    </div>
    <Dock/>
  </main>
}

view Lane(sight: Sight, row: Row) {
  <section class="lane" aria-label="{row_names[row]} row">
    <YourRow layout={sight.own} row={row}/>
    <div class="middle">
      <PotTotal pot={sight.pots.rows[row]} row={row}/>
    </div>
    <RivalRow faces={sight.opposite_row(row)}/>
  </section>
}
