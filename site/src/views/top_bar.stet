// The bar along the top of every screen.
import icons { Icon }
import ../leaving
import ../saved_match
import ../second_taps { is_meant }
import ../sound
import ./help

pub view TopBar() {
  is_seated = saved_match.current is not none

  <header>
    if is_seated { <h1>"One Card " <em>"Short"</em></h1> }
    <Tool label="Rules" on.click={help.show(:rules)}><Icon name={icons.book_open}/></Tool>
    <Tool label="Ranking" on.click={help.show(:ranking)}><Icon name={icons.list_ordered}/></Tool>
    if is_seated {
      <Tool label={if sound.is_muted { "Unmute" } else { "Mute" }} on.click={sound.toggle()}>
        <Icon name={if sound.is_muted { icons.volume_x } else { icons.volume_2 }}/>
      </Tool>
      <Tool label="Leave" on.click={if is_meant(event, :leave) { leaving.leave() }}>
        <Icon name={icons.log_out}/>
      </Tool>
    }
  </header>
}

view Tool(label: Str, children: view(), ...button) {
  <button class="ghost" aria-label={label} ...>children() <span>{label}</span></button>
}
