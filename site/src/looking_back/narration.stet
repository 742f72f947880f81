// What a look back says about each scene.
import ../rival/characters { Rival }
import ../rules/layout { Layout, Row, Slot, column_of, row_of }
import ../rules/pots { Side }
import ../wording { lower_row_name, showdown_title, signed }
import ./scene { Scene }
import ./slides { Slide, best_slide, slide_in }
import ./splits { net_for_antes }

pub fn name_of(side: Side, rival: Rival) -> Text {
  if side == :you { "You" } else { rival.title() }
}

pub fn title_of(scene: Scene) -> Text {
  round = scene.before.exposed()
  match scene.event {
    :lock_in => "Lock-in, and column 1 turns"
    :wager => "Wager {round}"
    :slide => "Slide {round}, and column {scene.after.exposed()} turns"
    :result => "Result: {showdown_title(scene.after).lower_ascii()}"
  }
}

pub fn describe_leader(scene: Scene, row: Row, rival: Rival) -> Text {
  match scene.leader(row) {
    some(:you) => "You're ahead"
    some(:rival) => "{rival.title()} is ahead"
    none => "Tied"
  }
}

pub fn describe_slide(slide: Slide) -> Text {
  "slid the {slide.card.name()} from {place_of(slide.from)} to {place_of(slide.to)}."
}

fn place_of(slot: Slot) -> Text {
  "{lower_row_name(row_of(slot))} column {column_of(slot) + 1}"
}

pub fn describe_best_slide(scene: Scene) -> Text {
  best = best_slide(scene)
  if best.better_by == 0 {
    deed = if slide_in(scene, :you) is none { "Staying" } else { "Your slide" }
    return "{deed} was your best choice."
  }

  margin = "{best.better_by.with_noun("chip", "chips")} better"
  from = best.choice else return "Your best choice was to stay, {margin}."
  card = scene.before.sight(:you).own.slots[from] else panic("the gap can't slide")
  "Your best choice was to slide the {card.name()}, {margin}."
}

pub fn describe_best_split(scene: Scene, better: Layout?) -> Text {
  rivals = scene.layout(:rival)
  own = "Your final rows net {signed(net_for_antes(scene.layout(:you), rivals))} for the antes"
  split = better else return "{own}, and no split does better."
  "{own}, and your best split nets {signed(net_for_antes(split, rivals))}."
}
