// What the rivals say. A remark depends only on what both sides can see, so it's never a tell.
import ../rules/hand { Hand, differ_only_in_secrets, table_shows_no_secrets }
import ../rules/showdown { total_gain }
import ./characters { Rival }

pub type Occasion = dealt | waiting | raising | spots_gap | shows_gap | sliding | won | lost | level

pub fn occasion_of(hand: Hand) -> Occasion {
  if hand.outcomes() is some(outcomes) {
    gain = total_gain(outcomes)
    return if gain < 0 { :won } else if gain > 0 { :lost } else { :level }
  }

  match hand.phase {
    :arranging => :dealt
    :answering => :raising
    :sliding => :sliding
    _ if hand.sight(:rival).opposite.has(:gap) => :spots_gap
    _ if hand.sight(:you).opposite.has(:gap) => :shows_gap
    else => :waiting
  }
}

// The occasion picks both the remark and the portrait's mood.
pub proof fn remark_is_never_a_tell(a: Hand, b: Hand) {
  require differ_only_in_secrets(a, b)
  claim if occasion_of(a) returns occasion { occasion_of(b) == occasion }

  table_shows_no_secrets(a, b)
}

pub table remark(rival: Rival, occasion: Occasion) -> Str {
  :prudence | :dealt     => "Take your time, dear. I did."
  :prudence | :waiting   => "I only bet what I can prove."
  :prudence | :raising   => "I wouldn't, if I were you."
  :prudence | :spots_gap => "You've dropped a stitch, dear."
  :prudence | :shows_gap => "Do excuse the draft."
  :prudence | :sliding   => "Neither a borrower nor… oh, go on."
  :prudence | :won       => "Look after the pennies."
  :prudence | :lost      => "Well. That was the bus fare."
  :prudence | :level     => "No harm done."
  :dex      | :dealt     => "Fourteen's plenty. I've won with less."
  :dex      | :waiting   => "Would this face lie to you?"
  :dex      | :raising   => "It'll cost you to find out."
  :dex      | :spots_gap => "I could park a car in that."
  :dex      | :shows_gap => "That? I left it there on purpose."
  :dex      | :sliding   => "Watch the hands. Too late."
  :dex      | :won       => "Never in doubt. Mostly."
  :dex      | :lost      => "Call it a loan."
  :dex      | :level     => "All that, for nothing?"
  :odile    | :dealt     => "Everyone has a weakness. Place yours."
  :odile    | :waiting   => "Each column is a small confession."
  :odile    | :raising   => "Shall we make it interesting?"
  :odile    | :spots_gap => "Ah. There it is."
  :odile    | :shows_gap => "Look while you can."
  :odile    | :sliding   => "Mend one row, and tear another."
  :odile    | :won       => "You told me everything."
  :odile    | :lost      => "Nicely done. I shall remember it."
  :odile    | :level     => "How well we understand each other."
}
