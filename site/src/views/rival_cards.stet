// The rival's side of the table. It's drawn from your Sight, so a hidden card isn't in the
// document.
import ../rules/ranking { strength_of }
import ../rules/sight { Face, cards_among }
import ./lane { CardRow }
import ./playing_card { CardBack, CardFace, GapMark }

pub view RivalRow(owner: Str, faces: [Face], is_greyed: Bool) {
  <CardRow
    side={:rival}
    owner={owner}
    name={caption(faces)}
    is_greyed={is_greyed}
    class.partial={faces.has(:hidden)}
  >
    for column, face in faces key column { <RivalSlot face={face}/> }
  </CardRow>
}

view RivalSlot(face: Face) {
  match face {
    :hidden => <div class="slot" role="img" aria-label="face down"><CardBack/></div>
    :gap => <div class="slot turned" role="img" aria-label="rival's gap"><GapMark/></div>
    :card(card) => <div class="slot turned" role="img" aria-label={card.name()}>
      <CardFace card={card}/>
    </div>
  }
}

fn caption(faces: [Face]) -> Text {
  cards = cards_among(faces)
  if cards.is_empty() { return "Nothing showing" }
  name = strength_of(cards).name()
  if faces.has(:hidden) { "{name} (so far)" } else { name }
}
