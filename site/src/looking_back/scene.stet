// One moment of a look back. Stet has a Moment already, so here it's a Scene.
import ../rules/hand { Hand }
import ../rules/history { History }
import ../rules/layout { Layout, Row }
import ../rules/pots { Side }
import ./nets { score_in }

pub type Event = lock_in | wager | slide | result

// The event took the hand from `before` to `after`. The lock-in and the result change nothing.
pub data Scene { event: Event, before: Hand, after: Hand }

// There's a scene for each hand in the history, and then the result.
pub fn scenes_of(history: History) -> List<Scene> {
  require not history.is_empty()
  claim result.size == history.size + 1
  claim result[0].event == :lock_in and result[0].after == history[0]
  claim every i in 1..history.size {
    result[i].before == history[i - 1]
      and result[i].after == history[i]
      and result[i].event == if history[i - 1].phase == :sliding { :slide } else { :wager }
  }

  claim result[history.size].event == :result and result[history.size].after == history.last()

  List.filled_by(history.size + 1, position => scene_at(history, position))
}

fn scene_at(history: History, position: Int) -> Scene {
  if position == 0 {
    return Scene { event: :lock_in, before: history[0], after: history[0] }
  }

  before = history[position - 1]
  after = history.get(position) else return Scene { event: :result, before, after: before }
  Scene { event: if before.phase == :sliding { :slide } else { :wager }, before, after }
}

// A wager that folds the last row turns every column, but it was made with them still hidden.
pub fn Scene.layout(self, side: Side) -> Layout {
  claim result == if @event == :wager { @before.layout(side) } else { @after.layout(side) }

  if @event == :wager { @before.sight(side).own } else { @after.sight(side).own }
}

// The pots are paid only at the result.
pub fn Scene.stack(self, side: Side) -> Int {
  claim result
    == @after.pots.stack(side)
      + if @event == :result and @after.phase == :showdown {
        @after.winnings(side, 0) + @after.winnings(side, 1) + @after.winnings(side, 2)
      } else {
        0
      }

  if @event == :result { @after.stack(side) } else { @after.pots.stack(side) }
}

pub spec fn Scene.is_stronger(self, side: Side, row: Row) -> Bool {
  score_in(@layout(side).slots, row) > score_in(@layout(side.other()).slots, row)
}

// Whose cards are the better in a row, even if it has been folded.
pub fn Scene.leader(self, row: Row) -> Side? {
  claim every side: Side { (result == side) == @is_stronger(side, row) }

  (yours, rivals) = (@layout(:you).strength(row).score(), @layout(:rival).strength(row).score())
  if yours == rivals { none } else if yours > rivals { :you } else { :rival }
}

// The side that a row's pot goes to, once a fold or the result has decided it.
pub fn Scene.taker(self, row: Row) -> Side? {
  if @event == :result or not @after.pots.rows[row].is_open() { @after.taker(row) } else { none }
}
