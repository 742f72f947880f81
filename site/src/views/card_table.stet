// The table has a lane for each row, with your cards, the pot and the rival's cards.
import ../game { Game }
import ../rules/layout { Row, row_names }
import ../rules/sight { Sight }
import ./dock { Dock }
import ./pot { PotTotal }
import ./rival_cards { RivalRow }
import ./seats { Seats }
import ./wager { Wager }
import ./your_cards { YourCards, YourRow }

pub view CardTable(game: Game) {
  live sight = game.hand.sight(:you)

  <main class="felt {game.hand.phase.name}">
    <Seats game={game}/>
    <div class="lanes">
      for row in 0..3 { <Lane game={game} sight={@sight} row={row}/> }
      <YourCards hand={game.hand}/>
    </div>
    <Dock game={game}/>
  </main>
}

view Lane(game: Game, sight: Sight, row: Row) {
  taker = game.hand.taker(row)

  <section
    class="lane"
    class.is-yours={taker == :you}
    class.is-rivals={taker == :rival}
    aria-label="{row_names[row]} row"
  >
    <YourRow layout={sight.own} row={row}/>
    <div class="middle">
      <PotTotal pot={sight.pots.rows[row]} row={row}/>
      <Wager game={game} row={row}/>
    </div>
    <RivalRow owner={game.rival.title()} faces={sight.opposite_row(row)}/>
  </section>
}
