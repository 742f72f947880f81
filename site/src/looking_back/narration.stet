// What a look back says about each scene.
import ../rival/characters { Rival }
import ../rules/layout { Row }
import ../rules/pots { Side }
import ../wording { showdown_title }
import ./scene { Scene }

pub fn name_of(side: Side, rival: Rival) -> Text {
  if side == :you { "You" } else { rival.title() }
}

pub fn title_of(scene: Scene) -> Text {
  round = scene.before.exposed()
  match scene.event {
    :lock_in => "Lock-in, and column 1 turns"
    :wager => "Wager {round}"
    :slide => "Slide {round}, and column {scene.after.exposed()} turns"
    :result => "Result: {showdown_title(scene.after).lower_ascii()}"
  }
}

pub fn describe_leader(scene: Scene, row: Row, rival: Rival) -> Text {
  match scene.leader(row) {
    some(:you) => "You're ahead"
    some(:rival) => "{rival.title()} is ahead"
    none => "Tied"
  }
}
