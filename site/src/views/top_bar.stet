// The bar along the top of every screen.
import icons { Icon }
import ../session

pub view TopBar() {
  <header>
    if session.current is not none {
      <h1>"One Card " <em>"Short"</em></h1>
      <button class="ghost" aria-label="Leave" on.click={session.leave()}>
        <Icon name={icons.log_out}/><span>"Leave"</span>
      </button>
    }
  </header>
}
