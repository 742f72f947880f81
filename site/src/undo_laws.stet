// Proofs that Undo puts everything back. The page never calls them.
import ./career { Career, is_move }
import ./draft { Draft }
import ./rival/characters { Rival }
import ./rules/layout { Layout, Slot, Slots }

// However your cards were rearranged, arranging them as they lay gives back the whole match and
// your record. So the Undo after that starts from just where the move before left off.
pub proof fn a_split_is_restored(before: Career, moved: Career, undone: Career, wanted: Slots) {
  require is_move(:step(:arrange(wanted)), moved, before)
  require before.game is some(game)
    and is_move(:step(:arrange(game.hand.layout(:you).slots)), undone, moved)
  claim undone.game == before.game
  claim every rival: Rival { undone.record(rival) == before.record(rival) }
}

// However many slides you tried, one Undo shows your cards as they lay before any of them.
pub fn a_slide_is_restored(take draft: Draft, layout: Layout) -> ProofOnly<Bool> {
  claim result

  step = draft.undo(:sliding)
  proof_only(step is none and draft.preview(layout) == layout)
}
