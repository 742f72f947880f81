// Dragging one of your cards to another slot.
import page
import extra/sortable/dragging { Point }
import ../drafting
import ../rules/layout { Slot }
import ../saved_match

// The card that's being dragged, and how many pixels it is from its slot.
pub data Carried { from: Slot, dx: F64 = 0.0, dy: F64 = 0.0 }

pub var carried: Carried? = none

// The point of the card that the pointer holds, from its top left corner.
var grip = Point { x: 0.0, y: 0.0 }

live drag = dragging.drag<Slot>(
  on.lift: @carried = Carried { from: value },
  on.follow: follow(),
  on.drop: put_down(),
  on.cancel: @carried = none,
)

// The whole card is a handle, so a finger needn't rest on it first.
pub fn begin(slot: Slot, event: PointerEvent) {
  if @drag.begin(slot, event.handle, on_handle: true) { @grip = Point { x: event.x, y: event.y } }
}

fn follow() {
  card = @carried else return
  home = page.rect("#slot-{card.from}") else return
  now = @drag.pointer
  @carried = Carried { ..card, dx: now.x - @grip.x - home.x, dy: now.y - @grip.y - home.y }
}

// The slot can move while the pointer is still, as it does when the page scrolls.
task follow_slot {
  run while @carried is not none

  slot = @carried?.from else return
  await page.watch_rect("#slot-{slot}", _ => follow())
}

fn put_down() {
  card = @carried.take() else return
  if slot_under(@drag.pointer) is some(to) and to != card.from { drafting.drop_card(card.from, to) }
}

// In a small window, some slots are behind the bar, or scrolled out of sight.
fn slot_under(point: Point) -> Slot? {
  (_, height) = Window.size()
  if not (0.0 <= point.y <= F64(height)) { return none }
  if is_over("#dock", point) { return none }
  for slot in 0..15 {
    if is_over("#slot-{slot}", point) { return slot }
  }

  none
}

fn is_over(selector: Str, point: Point) -> Bool {
  box = page.rect(selector) else return false
  0.0 <= point.x - box.x <= box.width and 0.0 <= point.y - box.y <= box.height
}

pub fn cancel() {
  @drag.stop()
  @carried = none
}

// A key or another tab can move the game on in the middle of a drag.
task let_go {
  restart on saved_match.current

  cancel()
}
