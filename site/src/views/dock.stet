// The bar below the table, which says what to do next and has the buttons for it.
import ../orders { Order }
import ../session

pub view Dock() {
  <footer>
    <div class="prompt" role="status">
      <h2>"Split your fourteen cards"</h2>
      <p>"Choose two cards to swap them. The columns will be exposed from the left."</p>
    </div>
    <div class="buttons">
      for order in Order.all {
        <button on.click={session.lay_out(order)}>{order.label}</button>
      }
    </div>
  </footer>
}
