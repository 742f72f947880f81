// The table as it stood at one moment of a finished hand, with every card face up.
import icons { Icon }
import ../looking_back/narration { describe_best_slide, describe_leader, describe_slide, name_of, title_of }
import ../looking_back/scene { Scene }
import ../looking_back/slides { slide_in }
import ../looking_back/wagers { Play, play_in }
import ../rival/characters { Rival }
import ../rules/layout { Layout, Row, Slot, row_names, slot_at }
import ../rules/pots { Side }
import ./playing_card { CardFace, GapMark }
import ./pot { PotTotal }
import ./seats { Stack }
import ./wager { Verdict }

pub view PastTable(scene: Scene, rival: Rival) {
  <div class="felt">
    <div class="stacks">
      <Stack name="You" chips={scene.stack(:you)}/>
      <p class="legend"><span class="unseen"><Icon name={icons.eye_off}/></span>"Hidden then"</p>
      <Stack name={rival.title()} chips={scene.stack(:rival)}/>
    </div>
    <div class="lanes">
      for row in 0..3 { <Lane scene={scene} row={row} rival={rival}/> }
    </div>
    <div class="story" role="status">
      <h3>{title_of(scene)}</h3>
      <Story scene={scene} rival={rival}/>
    </div>
  </div>
}

view Story(scene: Scene, rival: Rival) {
  match scene.event {
    :lock_in => <p>"You and {rival.title()} paid the antes, and laid out your cards like this."</p>
    :wager => <p>"The bets are beside each row. Any mark goes by the cards as they then lay."</p>
    :slide => {
      for side in Side.all {
        <p>
          "{name_of(side, rival)} "
          if slide_in(scene, side) is some(slide) {
            {describe_slide(slide)}
            if slide.is_secret { " " <mark>"secret"</mark> }
          } else {
            "stayed."
          }
        </p>
      }
      <p class="hindsight">{describe_best_slide(scene)}</p>
    }
    :result => {}
  }
}

view Lane(scene: Scene, row: Row, rival: Rival) {
  (taker, leader) = (scene.taker(row), scene.leader(row))

  <section
    class="lane"
    class.is-yours={taker == :you}
    class.is-rivals={taker == :rival}
    aria-label="{row_names[row]} row"
  >
    <Holding scene={scene} side={:you} row={row} rival={rival}/>
    <div class="middle">
      <PotTotal pot={scene.after.pots.rows[row]} row={row}/>
      <p class="leader" class.gained={leader == :you} class.lost={leader == :rival}>
        {describe_leader(scene, row, rival)}
      </p>
      if scene.event == :result and scene.after.outcomes() is some(outcomes) {
        <Verdict outcome={outcomes[row]} rival={rival}/>
      } else if scene.before.pots.rows[row].standing is :folded_by(side) {
        <p class="deed">"{name_of(side, rival)} folded earlier"</p>
      }
      for side in Side.all {
        play = play_in(scene, side, row) else continue
        <Deed name={name_of(side, rival)} play={play}/>
      }
    </div>
    <Holding scene={scene} side={:rival} row={row} rival={rival}/>
  </section>
}

view Deed(name: Str, play: Play) {
  <p class="deed">
    if play.bet == 0 { "{name} checked" } else { "{name} bet {play.bet}" }
    if play.mark == :from_behind { " " <mark>"from behind"</mark> }
    if play.answer is some(answer) {
      ", then "
      if play.mark == :folded_better { <mark>"folded the better hand"</mark> } else { {answer.name} }
    }
  </p>
}

view Holding(scene: Scene, side: Side, row: Row, rival: Rival) {
  (layout, slide) = (scene.layout(side), slide_in(scene, side))

  <div class={if side == :you { "yours" } else { "rivals" }}>
    <div class="slots" class.beaten={scene.event == :result and scene.taker(row) == side.other()}>
      for column in 0..5 {
        slot = slot_at(row, column)
        <PastSlot layout={layout} slot={slot} has_moved={slide?.from == slot or slide?.to == slot}/>
      }
    </div>
    <p class="holding" data-owner={name_of(side, rival)}>{layout.strength(row).name()}</p>
  </div>
}

view PastSlot(layout: Layout, slot: Slot, has_moved: Bool) {
  (content, is_hidden) = (layout.slots[slot], not layout.is_exposed(slot))
  name = content?.name() else "gap"

  <div
    class="slot"
    class.was-hidden={is_hidden}
    class.moved={has_moved}
    role="img"
    aria-label={if is_hidden { "{name}, hidden" } else { name }}
  >
    if content is some(card) { <CardFace card={card}/> } else { <GapMark/> }
    if is_hidden { <span class="unseen"><Icon name={icons.eye_off}/></span> }
  </div>
}
