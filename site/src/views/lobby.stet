// The first screen, which explains the game and offers the rivals.
import ../game { hands_in_match }
import ../rival/characters { Rival }
import ../rules/cards { parse_cards }
import ../rules/pots { starting_chips }
import ../saved_match
import ../session
import ./playing_card { CardFace, GapMark }
import ./portrait { Portrait }

const nearly_royal = parse_cards("As Ks Qs Js")

pub view Lobby() {
  <main class="lobby">
    if saved_match.is_unreadable {
      <p class="alert warning" role="status">
        "Your saved game couldn't be read in full, so any match in it has gone."
      </p>
    }
    <div class="hero">
      <hgroup>
        <h1>"One Card " <em>"Short"</em></h1>
        <p>
          "Three poker hands need fifteen cards. You've been dealt fourteen, and so has your rival."
        </p>
      </hgroup>
      <div class="fan">
        for i, card in nearly_royal key i { <div style.--place={i}><CardFace card={card}/></div> }
        <div style.--place={4}><GapMark/></div>
      </div>
    </div>
    <ol class="steps">
      <li><b>"Split"</b>"Divide your cards among three rows, in secret. One row has a gap."</li>
      <li>
        <b>"Wager"</b>"The cards are exposed a column at a time. Bet on each row as they turn."
      </li>
      <li><b>"Slide"</b>"Fill your gap with a hidden card, and leave some other place short."</li>
    </ol>
    <div class="choose">
      <h2>"Choose your rival"</h2>
      <p>
        "You each have {starting_chips} chips. Whoever has more after {hands_in_match} hands wins."
      </p>
    </div>
    <div class="offers">
      for rival in Rival.all { <Offer rival={rival}/> }
    </div>
  </main>
}

view Offer(rival: Rival) {
  <article>
    <Portrait rival={rival}/>
    <div>
      <h3>{rival.title()}</h3>
      <p>{reputation(rival)}</p>
      <small>{saved_match.record_against(rival).summary()}</small>
    </div>
    <button class="primary" on.click={session.start(rival)}>"Play {rival.title()}"</button>
  </article>
}

table reputation(rival: Rival) -> Str {
  :dex      => "Bluffs too much, and hates to fold. Start here."
  :prudence => "Never bluffs. When she bets, believe her."
  :odile    => "Bluffs a little, and checks to set traps."
}
