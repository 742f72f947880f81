// The table as it stood at one moment of a finished hand, with every card face up.
import icons { Icon }
import ../looking_back/narration {
  describe_best_slide, describe_best_split, describe_leader, describe_slide, name_of, title_of,
}
import ../looking_back/scene { Scene }
import ../looking_back/slides { slide_in }
import ../looking_back/splits { ante_gain, better_split }
import ../looking_back/wagers { Play, play_in }
import ../rival/characters { Rival }
import ../rules/cards { Card }
import ../rules/layout { Layout, Row, row_names, slot_at }
import ../rules/pots { Side }
import ../wording { signed }
import ./lane { CardRow, Lane, is_beaten }
import ./playing_card { CardFace, GapMark }
import ./seats { Stack }
import ./wager { Verdict }

pub view PastTable(scene: Scene, rival: Rival) {
  live better = if scene.event == :result {
    better_split(scene.layout(:you), scene.layout(:rival))
  } else {
    none
  }

  <div class="felt">
    <div class="stacks">
      <Stack name="You" chips={scene.stack(:you)}/>
      <p class="legend"><span class="unseen"><Icon name={icons.eye_off}/></span>"Hidden then"</p>
      <Stack name={rival.title()} chips={scene.stack(:rival)}/>
    </div>
    <div class="lanes">
      for row in 0..3 { <PastLane scene={scene} row={row} rival={rival}/> }
    </div>
    <div class="remarks">
      <div class="story" role="status">
        <h3>{title_of(scene)}</h3>
        <Story scene={scene} better={@better} rival={rival}/>
      </div>
      if @better is some(split) { <BestSplit split={split} rivals={scene.layout(:rival)}/> }
    </div>
  </div>
}

view Story(scene: Scene, better: Layout?, rival: Rival) {
  match scene.event {
    :lock_in => <p>"You and {rival.title()} paid the antes, and laid out your cards like this."</p>
    :wager => <p>
      "Each open row has both bets, and any call or fold. A mark goes by the cards as they then lay."
    </p>
    :slide => {
      for side in Side.all {
        <p>
          "{name_of(side, rival)} "
          if slide_in(scene, side) is some(slide) {
            {describe_slide(slide)}
            if slide.is_secret { " " <mark>"secret"</mark> }
          } else {
            "stayed."
          }
        </p>
      }
      <p class="hindsight">{describe_best_slide(scene)}</p>
    }
    :result => {
      <p class="hindsight">{describe_best_split(scene, better)}</p>
      if better is not none { <p class="pointer">"That split is below the three rows."</p> }
    }
  }
}

view BestSplit(split: Layout, rivals: Layout) {
  <section class="best-split" aria-label="Your best split">
    <h4>"Your best split"</h4>
    for row in 0..3 {
      <figure>
        <div class="cards">
          for column in 0..5 { <PastSlot content={split.slots[slot_at(row, column)]}/> }
        </div>
        <figcaption>
          <b>"{row_names[row]} {signed(ante_gain(row, split, rivals))}"</b>
          " {split.strength(row).name()}"
        </figcaption>
      </figure>
    }
  </section>
}

view PastLane(scene: Scene, row: Row, rival: Rival) {
  <Lane row={row} pot={scene.after.pots.rows[row]} taker={scene.taker(row)} is_past>
    view yours() {
      <PastRow scene={scene} side={:you} row={row} rival={rival}/>
    }
    view middle() { <Standing scene={scene} row={row} rival={rival}/> }
    view rivals() {
      <PastRow scene={scene} side={:rival} row={row} rival={rival}/>
    }
  </Lane>
}

// Who is ahead in a row, and what was done there.
view Standing(scene: Scene, row: Row, rival: Rival) {
  leader = scene.leader(row)

  <p class="leader" class.gained={leader == :you} class.lost={leader == :rival}>
    {describe_leader(scene, row, rival)}
  </p>
  if scene.event == :result and scene.after.outcomes() is some(outcomes) {
    <Verdict outcome={outcomes[row]} rival={rival}/>
  } else if scene.before.pots.rows[row].standing is :folded_by(side) {
    <p class="deed">"{name_of(side, rival)} folded earlier"</p>
  }
  for side in Side.all {
    play = play_in(scene, side, row) else continue
    <Deed name={name_of(side, rival)} play={play}/>
  }
}

view Deed(name: Str, play: Play) {
  <p class="deed">
    if play.bet == 0 { "{name} checked" } else { "{name} bet {play.bet}" }
    if play.mark == :from_behind { " " <mark>"from behind"</mark> }
    if play.answer is some(answer) {
      ", then "
      if play.mark == :folded_better {
        <mark>"folded the better hand"</mark>
      } else {
        {answer.name}
      }
    }
  </p>
}

view PastRow(scene: Scene, side: Side, row: Row, rival: Rival) {
  (layout, slide) = (scene.layout(side), slide_in(scene, side))

  <CardRow
    side={side}
    owner={name_of(side, rival)}
    name={layout.strength(row).name()}
    is_greyed={scene.event == :result and is_beaten(scene.after, side, row)}
  >
    for column in 0..5 {
      slot = slot_at(row, column)
      <PastSlot
        content={layout.slots[slot]}
        is_hidden={not layout.is_exposed(slot)}
        has_moved={slide?.from == slot or slide?.to == slot}
      />
    }
  </CardRow>
}

view PastSlot(content: Card?, is_hidden: Bool = false, has_moved: Bool = false) {
  name = content?.name() else "gap"

  <div
    class="slot"
    class.was-hidden={is_hidden}
    class.moved={has_moved}
    role="img"
    aria-label={if is_hidden { "{name}, hidden" } else { name }}
  >
    if content is some(card) { <CardFace card={card}/> } else { <GapMark/> }
    if is_hidden { <span class="unseen"><Icon name={icons.eye_off}/></span> }
  </div>
}
