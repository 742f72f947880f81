# Reviews

## 2027-01-08, at 1ee4382

Two small bugs, both in how the page looks. None was found in the cards, the ranking, the chips, Undo, a look back or the record.

### Bugs, worst first

1. **A dragged card leaves the pointer when the page scrolls, and lands somewhere other than where it's drawn.**
   - Input: in a window of 800 × 600, the bottom row is out of sight. With the Undo ticket's deal, start dragging the 3♠ from the top row, turn the wheel 240 px, and let go with the pointer on the bottom row's gap.
   - Right: the card stays under the pointer, so it goes where you see it. README.md offers dragging, in small windows too.
   - Seen: the card is drawn 240 px above the pointer, over the middle row's 2♥. Letting go leaves the 2♥ alone, and puts the 3♠ in the bottom row. Undo takes it back. The card drifts at 390 × 600 too.
2. **The warning that storage is full has a button that can't be read, and on a phone it covers the bar.**
   - Input: fill the site's local storage, press Play Dex at 390 × 664 or 320 × 568, and scroll to the top of the table.
   - Right: you can see how to close the warning, and play on. README.md accepts that a full storage keeps no moves, but has the game go on.
   - Seen: "Your changes couldn't be saved on this device." lies over all five buttons, and a tap on Suggest does nothing. Its Dismiss button is cream on white, so there seems to be no way to close it. That's so at 1280 × 720 too. Tapping the blank place, or scrolling to the bottom, frees the buttons.

### For the owner to decide

- **Undo stops at the lock-in and at each confirmed slide,** though its ticket says "toward the cards as they were dealt". README.md says why, and SPEC.md's rule on exposed cards supports it. So a mistaken Lock in is final.
- **On a phone, a second tap about half a second after the first can press the next screen's button.** At 390 × 664, Play or Rematch is then followed by Lock in, and the hand is played as dealt. Finish the match is followed by Rematch, and at the last showdown a look back's Close is followed by Leave. Those two discard the match's look backs without asking. Quicker double taps, and double clicks, are ignored.
- **A save that's cut short, or has a damaged record, loses the record too.** The page then says only that "any match in it has gone". README.md's promise to keep the record holds when just the match is damaged. I got this only by editing the storage.

### What was tried

All of it was on the built site, in Chromium.

- 21 random matches against rivals chosen at random, with 94 hands, checked against a separate model of the ranking and the chips. They mixed swaps, drags, sorts, Undo by its button and keys, bets, folds, slides and reloads. The cards, pots, stacks, summary and record agreed, and so did the cards, pots, leaders and best slide in 797 moments of look backs. The best split wasn't checked against the model.
- 1,000 swaps undone to the deal. Undo with Caps Lock, Ctrl+Z on Russian and German keyboards, and Undo after a look back.
- The game's keys behind each dialog but the summary, held keys, and double clicks and taps on the buttons that change screens, at eight window sizes.
- Two tabs, a resignation after the other tab had moved, a full storage that's then freed, and damaged saves. A history with an entry from another hand loads, as README.md warns, and its look back shows slides that never happened.
- The bar, the summary and the repeated message of the last ticket. The first two fit 320 px, and the message shows once.
- Seven slips, planted in a scratch copy. `stet prove` refused a save from a look back, and one from closing the summary. It passed an Undo that clears your bets and confirms a step, a main button that ignores your folds, a record that's dropped with an unreadable match, a deck of two suits, and a look back that colors a row for the wrong winner. I didn't run the tests on those.

## 2027-01-08, at 8769565

No new bug was found. This review looked where the one above didn't. The code hasn't changed since, so that one's two bugs and three questions still stand.

### For the owner to decide

- **A phone on its side never shows your three rows together.** At 844 × 390 the table is 940 px tall, and opens on just the top row, with the bar out of sight. A finger's drag doesn't scroll the page, so it can't take a card from the top row to the bottom one. Choosing two cards needs no drag.
- **Large text doesn't fit a narrow screen.** With the browser's font size at 24 px, a 390 px screen scrolls 52 px sideways against Prudence. Her name and the summary's Total column are then cut off. At 1280 × 720 it fits, except that "Bottom pot" touches a card when that pot is 44.

### What was tried

It was on the built site in Chromium, except for the rivals' play, which ran as tests in a scratch copy.

- **The best split,** in 240 look backs, against a separate ranking and a search of every split. Many deals had only seven ranks, or the same ranks on both sides, to force big hands and ties. Both nets always agreed. Each of the 213 splits that were shown had just your cards, and netted what it said.
- **Short stacks:** 48 hands in which one side began with 10 to 25 chips, which met every limit from 0 to 8. The chips added up, and the 19 that ended a match early were each counted once.
- **The deal:** 780 matches begun and resigned. No deal came twice, both sides got all 52 cards about evenly, and the record had 780 losses.
- **The rivals:** 240 matches in which you press Suggest and always bet the limit, on every row or just the top. That won at most 13 of 40 against any rival. In 1,200 more hands, Prudence never folded four of a kind or better, and none of her 530 last bets of 8 that reached the showdown lost to the cards that you'd already shown.
- **Storage:** a whole match with storage blocked, which warns and plays on. Storage cleared or the sound muted in another tab, and the Back button after another tab had moved.
- **Touch and the mouse:** shaky taps, a long press, a second finger, a cancelled touch, the right button, and keys in the middle of a drag. R opens the ranking without letting go of the card, so the drop still swaps it.
- **The keyboard:** Tab never put the focus behind the bar, at four sizes. Also the keys behind the summary, a held Enter, Escape from a dialog with a slide chosen, the number pad, and a French keyboard, where 1 to 3 need Shift.
- **The look:** long hand names in eleven windows from 320 to 2560 px wide, and high contrast. At 320 px the widest summary shows all five columns, though it can be nudged 4 px sideways.
