// Your side of the table. The slots stay where they are, and the cards lie in a layer above them,
// so that a card can glide from one row to another.
import icons { Icon }
import ../drafting
import ../rules/cards { Card }
import ../rules/hand { Hand }
import ../rules/layout { Layout, Row, Slot, column_of, row_of, slot_at }
import ../saved_match
import ./carrying
import ./lane { CardRow, is_beaten }
import ./playing_card { CardFace, GapMark }

pub view YourRow(layout: Layout, row: Row) {
  shown = drafting.draft.preview(layout)
  change = shown.strength(row).score() - layout.strength(row).score()
  arrow = if change > 0 { " ▲" } else if change < 0 { " ▼" } else { "" }

  <CardRow
    side={:you}
    owner="You"
    name="{shown.strength(row).name()}{arrow}"
    class.gained={change > 0}
    class.lost={change < 0}
  >
    for column in 0..5 { <YourSlot layout={shown} slot={slot_at(row, column)}/> }
  </CardRow>
}

view YourSlot(layout: Layout, slot: Slot) {
  name = name_of(layout.slots[slot])
  is_time_to_move = saved_match.phase is some(:arranging | :sliding)

  <button
    id="slot-{slot}"
    class="plain slot"
    class.loose={layout.can_slide(slot)}
    aria-label={if layout.is_exposed(slot) { "{name}, exposed" } else { name }}
    aria-pressed={drafting.lifted == slot}
    disabled={not is_time_to_move}
    on.click={drafting.press(slot)}
    on.pointerdown={if is_time_to_move and layout.can_slide(slot) { carrying.begin(slot, event) }}
  ></button>
}

fn name_of(content: Card?) -> Text { content?.name() else "your gap" }

// Until the showdown, the exposed cards are blue. Then the rows that you lost are greyed.
pub view YourCards(hand: Hand) {
  layout = drafting.draft.preview(hand.sight(:you).own)
  is_over = hand.phase == :showdown

  <div
    class="pieces"
    class.inviting={hand.phase == :sliding and drafting.draft.slide is none}
    aria-hidden="true"
  >
    // An element that changes its place in the document skips its transition, so these are sorted.
    for content in layout.slots.sorted_by(name_of) key name_of(content) {
      slot = layout.slots.find(content) else continue
      <Piece
        content={content}
        slot={slot}
        is_exposed={layout.is_exposed(slot) and not is_over}
        is_greyed={is_beaten(hand, :you, row_of(slot))}
      />
    }
  </div>
}

view Piece(content: Card?, slot: Slot, is_exposed: Bool, is_greyed: Bool) {
  carried = if carrying.carried?.from == slot { carrying.carried } else { none }

  <div
    class="piece"
    class.is-card={content is not none}
    class.exposed={is_exposed}
    class.beaten={is_greyed}
    class.picked={drafting.lifted == slot}
    class.carried={carried is not none}
    style.--dx="{carried?.dx else 0.0}px"
    style.--dy="{carried?.dy else 0.0}px"
    style.--row={row_of(slot)}
    style.--column={column_of(slot)}
  >
    if content is some(card) { <CardFace card={card}/> } else { <GapMark/> }
    if is_exposed { <span class="seen"><Icon name={icons.eye}/></span> }
  </div>
}
