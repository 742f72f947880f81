// The table has a lane for each row, with your cards, the pot and the rival's cards.
import ../game { Game }
import ../rules/layout { Row }
import ../rules/sight { Sight }
import ./dock { Dock }
import ./lane { Lane, is_beaten }
import ./rival_cards { RivalRow }
import ./seats { Seats }
import ./wager { Wager }
import ./your_cards { YourCards, YourRow }

pub view CardTable(game: Game) {
  live sight = game.hand.sight(:you)

  <main class="felt {game.hand.phase.name}">
    <Seats game={game}/>
    <div class="lanes">
      for row in 0..3 { <TableLane game={game} sight={@sight} row={row}/> }
      <YourCards hand={game.hand}/>
    </div>
    <Dock game={game}/>
  </main>
}

view TableLane(game: Game, sight: Sight, row: Row) {
  <Lane row={row} pot={sight.pots.rows[row]} taker={game.hand.taker(row)}>
    view yours() { <YourRow layout={sight.own} row={row}/> }
    view middle() { <Wager game={game} row={row}/> }
    view rivals() {
      <RivalRow
        owner={game.rival.title()}
        faces={sight.opposite_row(row)}
        is_greyed={is_beaten(game.hand, :rival, row)}
      />
    }
  </Lane>
}
