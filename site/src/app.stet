import widgets/toasts
import ./session
import ./views/card_table { CardTable }

view Page() {
  <div class="app dark">
    if session.current is some(game) {
      <CardTable game={game}/>
    } else {
      <button class="primary" on.click={session.start(:dex)}>"Play Dex"</button>
    }
    <toasts.ToastList/>
  </div>
}
