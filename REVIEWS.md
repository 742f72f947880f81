# Reviews

## 2027-01-08, at 1ee4382

Two small bugs, both in how the page looks. None was found in the cards, the ranking, the chips, Undo, a look back or the record.

### Bugs, worst first

1. **A dragged card leaves the pointer when the page scrolls, and lands somewhere other than where it's drawn.**
   - Input: in a window of 800 × 600, the bottom row is out of sight. With the Undo ticket's deal, start dragging the 3♠ from the top row, turn the wheel 240 px, and let go with the pointer on the bottom row's gap.
   - Right: the card stays under the pointer, so it goes where you see it. README.md offers dragging, in small windows too.
   - Seen: the card is drawn 240 px above the pointer, over the middle row's 2♥. Letting go leaves the 2♥ alone, and puts the 3♠ in the bottom row. Undo takes it back. The card drifts at 390 × 600 too.
2. **The warning that storage is full has a button that can't be read, and on a phone it covers the bar.**
   - Input: fill the site's local storage, press Play Dex at 390 × 664 or 320 × 568, and scroll to the top of the table.
   - Right: you can see how to close the warning, and play on. README.md accepts that a full storage keeps no moves, but has the game go on.
   - Seen: "Your changes couldn't be saved on this device." lies over all five buttons, and a tap on Suggest does nothing. Its Dismiss button is cream on white, so there seems to be no way to close it. That's so at 1280 × 720 too. Tapping the blank place, or scrolling to the bottom, frees the buttons.

### For the owner to decide

- **Undo stops at the lock-in and at each confirmed slide,** though its ticket says "toward the cards as they were dealt". README.md says why, and SPEC.md's rule on exposed cards supports it. So a mistaken Lock in is final.
- **On a phone, a second tap about half a second after the first can press the next screen's button.** At 390 × 664, Play or Rematch is then followed by Lock in, and the hand is played as dealt. Finish the match is followed by Rematch, and at the last showdown a look back's Close is followed by Leave. Those two discard the match's look backs without asking. Quicker double taps, and double clicks, are ignored.
- **A save that's cut short, or has a damaged record, loses the record too.** The page then says only that "any match in it has gone". README.md's promise to keep the record holds when just the match is damaged. I got this only by editing the storage.

### What was tried

All of it was on the built site, in Chromium.

- 21 random matches against rivals chosen at random, with 94 hands, checked against a separate model of the ranking and the chips. They mixed swaps, drags, sorts, Undo by its button and keys, bets, folds, slides and reloads. The cards, pots, stacks, summary and record agreed, and so did the cards, pots, leaders and best slide in 797 moments of look backs. The best split wasn't checked against the model.
- 1,000 swaps undone to the deal. Undo with Caps Lock, Ctrl+Z on Russian and German keyboards, and Undo after a look back.
- The game's keys behind each dialog but the summary, held keys, and double clicks and taps on the buttons that change screens, at eight window sizes.
- Two tabs, a resignation after the other tab had moved, a full storage that's then freed, and damaged saves. A history with an entry from another hand loads, as README.md warns, and its look back shows slides that never happened.
- The bar, the summary and the repeated message of the last ticket. The first two fit 320 px, and the message shows once.
- Seven slips, planted in a scratch copy. `stet prove` refused a save from a look back, and one from closing the summary. It passed an Undo that clears your bets and confirms a step, a main button that ignores your folds, a record that's dropped with an unreadable match, a deck of two suits, and a look back that colors a row for the wrong winner. I didn't run the tests on those.
