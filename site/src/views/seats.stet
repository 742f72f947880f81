// The two players and their chips, above the table.
import ../game { Game, hands_in_match }
import ../rival/banter { Occasion, occasion_of, remark }
import ../rules/pots { Side }
import ../rules/showdown { total_gain }
import ../wording { signed }
import ./look_back
import ./portrait { Mood, Portrait }

pub view Seats(game: Game) {
  occasion = occasion_of(game.hand)

  <div class="seats">
    <div class="seat"><YourChip/><Stack name="You" chips={game.stack(:you)}/></div>
    <Progress game={game}/>
    <div class="seat">
      <Portrait rival={game.rival} mood={mood_on(occasion)}/>
      <Stack name={game.rival.title()} chips={game.stack(:rival)}/>
      <q key={occasion}>{remark(game.rival, occasion)}</q>
    </div>
  </div>
}

table mood_on(occasion: Occasion) -> Mood {
  :won or :spots_gap => :pleased
  :lost              => :sour
  else               => :calm
}

pub view Stack(name: Str, chips: Int) {
  <p class="purse">
    <b>{name}</b>
    <span>
      <strong>"{chips}"</strong>if chips == 1 { " chip" } else { " chips" }
    </span>
  </p>
}

view YourChip() {
  <svg class="your-chip" viewBox="-50 -50 100 100" aria-hidden="true">
    <circle r="50" fill="#e2ab38"/>
    <circle r="43" fill="none" stroke="#fbf5e6" stroke-width="14" stroke-dasharray="15 30"/>
    <circle r="31" fill="#11423f"/>
    <path d="M0-19Q6-8 15 0Q6 8 0 19Q-6 8-15 0Q-6-8 0-19Z" fill="#f0c45c"/>
  </svg>
}

// A mark for each hand of the match. Once that's been played, it shows your gain or loss, and opens
// the look back.
view Progress(game: Game) {
  gains = game.results().map(total_gain)

  <div class="progress">
    <p>"Hand {game.hand_number()} of {hands_in_match}"</p>
    <ol>
      for i in 0..hands_in_match {
        if gains.get(i) is some(gain) {
          <li class.gained={gain > 0} class.lost={gain < 0}>
            <button
              class="plain"
              aria-label="Look back at hand {i + 1}, {signed(gain)}"
              on.click={look_back.open(game, i + 1)}
            >
              {signed(gain)}
            </button>
          </li>
        } else {
          <li class.playing={i + 1 == game.hand_number()} aria-hidden="true"></li>
        }
      }
    </ol>
  </div>
}
