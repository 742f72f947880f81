import widgets/dialog
import ./career { Career }
import ./saved_match
import ./sound
import ./views/card_table { CardTable }
import ./views/commands
import ./views/help { Help }
import ./views/lobby { Lobby }
import ./views/look_back { LookBack }
import ./views/messages { Messages }
import ./views/summary { Summary }
import ./views/top_bar { TopBar }

// No handler changes the saved match or the records but by `save_move`, which makes one move.
claim never uses Storage.set except [saved_match.save_move, sound.toggle]
claim never uses Career.make except [saved_match.make_if_current]

// Each handler draws new seeds for its move. Their ranges differ, so they can't be one draw.
claim before Career.make(seeds: used) {
  Random.below(1 << 52) returned used.shuffle and Random.below(1 << 32) returned used.whim
}

view Page() {
  <div class="app dark" on.keydown={commands.press(event)}>
    <TopBar/>
    if saved_match.current is some(game) {
      <CardTable game={game}/>
      if summary.is_open { <Summary game={game}/> }
      <LookBack rival={game.rival}/>
    } else {
      <Lobby/>
    }
    <Help/>
    <dialog.ConfirmDialog/>
    <Messages/>
  </div>
}
