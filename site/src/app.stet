import widgets/dialog
import widgets/toasts
import ./session
import ./views/card_table { CardTable }
import ./views/commands
import ./views/help { Help }
import ./views/lobby { Lobby }
import ./views/summary { Summary }
import ./views/top_bar { TopBar }

view Page() {
  <div class="app dark" on.keydown={commands.press(event)}>
    <TopBar/>
    if session.current is some(game) {
      <CardTable game={game}/>
      if session.shows_summary { <Summary game={game}/> }
    } else {
      <Lobby/>
    }
    <Help/>
    <dialog.ConfirmDialog/>
    <toasts.ToastList/>
  </div>
}
