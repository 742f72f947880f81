// Your side of the table. The slots stay where they are, and the cards lie in a layer above them,
// so that a card can glide from one row to another.
import icons { Icon }
import ../rules/cards { Card }
import ../rules/layout { Layout, Row, Slot, column_of, row_of, slot_at }
import ../session
import ./playing_card { CardFace, GapMark }

pub view YourRow(layout: Layout, row: Row) {
  <div class="yours">
    <div class="slots">
      for column in 0..5 { <YourSlot layout={layout} slot={slot_at(row, column)}/> }
    </div>
    <p class="holding">{layout.strength(row).name()}</p>
  </div>
}

view YourSlot(layout: Layout, slot: Slot) {
  <button
    class="plain slot"
    aria-label={name_of(layout.slots[slot])}
    aria-pressed={session.plan.picked == slot}
    on.click={session.press(slot)}
  ></button>
}

fn name_of(content: Card?) -> Text { content?.name() else "your gap" }

pub view YourCards(layout: Layout) {
  <div class="pieces" aria-hidden="true">
    // An element that changes its place in the document skips its transition, so these are sorted.
    for content in layout.slots.sorted_by(name_of) key name_of(content) {
      slot = layout.slots.find(content) else continue
      <Piece content={content} slot={slot} is_exposed={layout.is_exposed(slot)}/>
    }
  </div>
}

view Piece(content: Card?, slot: Slot, is_exposed: Bool) {
  <div
    class="piece"
    class.is-card={content is not none}
    class.exposed={is_exposed}
    class.picked={session.plan.picked == slot}
    style.--row={row_of(slot)}
    style.--column={column_of(slot)}
  >
    if content is some(card) { <CardFace card={card}/> } else { <GapMark/> }
    if is_exposed { <span class="seen"><Icon name={icons.eye}/></span> }
  </div>
}
