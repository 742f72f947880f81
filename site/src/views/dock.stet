// The bar below the table, which says what to do next and has the buttons for it.
import notices { Notices }
import ../drafting
import ../game { Game }
import ../orders { Order }
import ../rival_notice
import ../wording { prompt_for }
import ./commands
import ./look_back

pub view Dock(game: Game) {
  prompt = prompt_for(game, drafting.draft)

  <footer id="dock">
    <div class="words">
      // Stet's own messages, such as that the storage is full, would otherwise cover the buttons.
      <Notices class="warnings"/>
      <Notices status class="warnings"/>
      <div class="prompt" role="status">
        <h2>{prompt.title}</h2>
        <p>{prompt.detail}</p>
        if rival_notice.text is some(notice) { <p class="notice">{notice}</p> }
      </div>
    </div>
    <div class="buttons">
      <button disabled={not drafting.can_undo} on.click={commands.undo()}>"Undo"</button>
      if game.hand.phase == :arranging {
        for order in Order.all {
          <button on.click={drafting.lay_out(order)}>{order.label}</button>
        }
      } else if game.hand.phase == :showdown {
        <button on.click={look_back.open(game, game.hand_number())}>"Look back"</button>
      }
      <button class="primary" id="advance" on.click={commands.advance(event)}>
        {prompt.button}
      </button>
    </div>
  </footer>
}
