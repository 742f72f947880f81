# One Card Short

A poker game for the browser, in which fourteen cards must cover three five-card showdowns. You play five hands against one of three rivals, and whoever ends with more chips wins.

1. **Split** your cards among three rows, by dragging or by choosing two to swap. One row has a gap. Suggest makes a split for you, and Undo takes a move back.
2. **Wager** on each row as the columns are exposed. You both bet at once, and the lower bet must call or fold that row.
3. **Slide** one hidden card into your gap after each wager, if you like. That leaves the gap where the card was.
4. **Show down.** When the fifth column turns, the better hand in each row takes its pot.
5. **Look back** at any finished hand of the match, with every card face up, to see the bluffs, the secret slides and what would have done better.

The page has the full rules, the ranking and the keys. Your match and your record are saved in the browser.

It's written in Stet, whose pages are experimental, and has been tried only in Chromium.

    stet run --watch    # serves the page, and needs Node 22.15 or later
    stet test           # some of the tests need Chromium, and --scripts adds those in site/test
    stet prove

## What was decided

SPEC.md leaves these open, or can be read another way.

- There are four wagers, and the last slide follows the last of them. Turning the fifth column is the showdown. On each row, a wager offers a check, half the limit or all of it.
- The ranking is poker's, with a four-straight and then a four-flush between a pair and two pair, as in Sökö. A gap is lower than any card.
- A hidden gap looks like a hidden card. A card that slides into an exposed gap lands face up, and stays there.
- A fold gives up one row, whose hidden cards can still be borrowed. If all three are folded, the hand ends.
- Tabs share one match. A move in one clears what you'd chosen in the others. If you confirm a move or a resignation for a match that has since moved on, it's dropped and the page says so.
- A held key counts once, and the main button ignores a second press for half a second.
- A tap can put another button under your finger, so some ignore taps and clicks for one second: Lock in after a deal, even another tab's; Rematch and Choose a rival after the summary opens, or "no look back" closes over it; and Leave after a dialog closes or a toast is tapped. An ignored press isn't kept, and doesn't lengthen the wait. Keys never wait.
- If the saved match can't be read, the page says so, and keeps your record if that can be. That match isn't counted.
- A sort or Suggest replaces your split at once. A bet or slide that you haven't confirmed isn't kept over a reload.
- In a window that's at most 500 px tall and at least 560 wide, such as a phone on its side, the three rows and the bar fit in view together, once what's above them is scrolled away. That takes a height of 325 px and the usual font size.
- A dragged card stays under the pointer, even while the page scrolls, and lands on the slot that the pointer is over. Over the bar, or above or below the window, it moves nothing.
- The warning that storage is full goes in the bar, above its words, and the bar stays in view until you dismiss it. In the lobby it's at the window's foot.
- One message at a time says why a card can't move. A new one replaces the last.
- A rival's slide into an exposed gap gets one notice, in the bar, until your next step. It names the row that was filled, and never the one that lent the card.
- Your exposed cards are blue and have an eye. Only a row that lost at the showdown is greyed.

The owner has accepted these limits.

- The saved match has the rival's cards in it, for anyone who reads or edits the browser's storage.
- A browser that's killed can lose a minute of moves, and one whose storage is full keeps none, though the page says so. The match then goes back to its last save.
- A save that's cut short, or whose record is damaged, may lose the record as well as the match.
- If two tabs move within a few milliseconds, one move may replace the other.
- A second tap that comes after that one second counts as meant, so it can lock in a hand or discard a finished match.
- At a width of 390 px, everything fits with the browser's font size at up to 24 px. Larger text, or that size on a narrower screen, may be cut off or scroll sideways.

### Undo

- **Undo stops at the lock-in, and at each slide that you confirm,** since those steps turn a column. An exposed card never moves, and after the lock-in a hidden one moves only by that turn's one slide.
- Until the lock-in, it takes back each swap, sort or Suggest, latest first, with no limit and no Redo. A move that changed nothing doesn't count.
- After a wager, it takes back the slide that you're trying, in one press, however many you tried first. A slide that you've put back yourself leaves nothing to undo.
- It puts down a card that you've picked up or are dragging. Picking one up isn't a move, so that alone leaves Undo disabled.
- It changes no chips, no bet or answer that you've chosen, none of the rival's cards, and nothing in your record.
- The button is in the bar from the deal to the showdown. With nothing to take back it's disabled, and U and Ctrl+Z or Cmd+Z do nothing.
- A reload, or a move in another tab, keeps your split and leaves nothing to undo.

### Looking back

- A finished hand opens from its showdown, its figure in the hand counter, or its line in the summary, until the match is left or replaced. A hand that was locked in before look backs existed says that it has none.
- Its moments are the lock-in, each wager, each slide and the result. The lock-in and a slide are shown with their column turned. The pots are paid only at the result, where no card is marked as hidden.
- The arrow keys step, and stop at either end. Escape goes back with your choices intact, and no other shortcut works meanwhile. A move in another tab leaves it open, unless that leaves or replaces the match.
- Who is ahead goes by the cards as they then lay, even on a folded row. A bet above zero on the weaker row is "from behind", and a fold of the stronger "folded the better hand". A call has no mark, and nor has a tied row.
- A slide is "secret" if its gap was hidden, even if that column turned next.
- Your best slide nets most on the open rows, just after the rival's slide, for the pots as they stood. Among equals it's what you did, then staying, then the highest row's card, then the leftmost.
- Your best split nets most against the rival's final rows, for the antes alone and ignoring folds. It's shown only if it beats your own final rows.

## The rules that it keeps

### Proved

These are proved of the game's rules, for any step that doesn't panic. The page around the rules is only tested: that a press, a key or a drag asks for the move that you chose and no other, and that what's drawn and said is what the rules worked out.

**The cards** (dealing.stet, rules/layout.stet, rules/steps.stet, `Game.play`)

- Each hand is one draw of 28 cards from the whole deck. You get the first fourteen and the rival the next fourteen, whatever they are. That the deck has all 52 cards, and that the draw is even, is only tested.
- Each player always has fourteen different cards and exactly one gap, and no card is held by both. The deal checks that as it runs, and it's proved from there on.
- An exposed card never moves, and is never hidden again. No step changes which cards a player holds.
- Arranging puts your cards in the order that you asked for. After the lock-in, only a slide moves a card. Each side then moves one hidden card at most, into its gap, and yours is the one that you chose.
- The lock-in and each slide turn just one column, and a wager comes after each of the first four. A wager turns none, unless it leaves all three rows folded, which ends the hand.
- Every legal step is accepted. Any other is refused, and changes nothing.

**The ranking,** for rows of four cards and of five (rules/ranking_laws.stet)

- A row is put on the best published line that its cards make, and a higher line always wins. No claim reads the words in which the page publishes the lines and their tie-breaks.
- A gap is below any card: whatever card fills it, the row gets stronger.
- The order of a row's cards doesn't matter.
- Within a line, ranks are compared in turn, and the first difference decides. The cards that make the hand come first, a larger set before a smaller, and then the rest. An ace is 1 only at the start of a run. Suits never break a tie.

**The chips** (rules/pots.stet, rules/hand.stet, game.stet)

- No chip is made or lost. The stacks and any unpaid pots always add up to 200. No stack is ever negative, and each side can afford any call.
- Neither side bets more on a row than 2 for each exposed column, or than the shorter stack could pay on every open row. So no hand costs more than 70.
- A pot takes just what was bet or called on its row, and a bet that isn't called goes back.
- At the showdown, each pot is paid to the side that didn't fold it, or else to the better row. A tie halves it.
- The next hand starts with the chips that the last one left. A match ends after five hands, or when a side can't ante, and the larger stack wins it.

**The rival** (fair_play.stet, dealing.stet, rival/banter.stet)

- It bets, calls and slides using only its own cards, those exposed and the chips on the table. With the same random numbers, it does the same whatever you have face down.
- Its bet or slide doesn't depend on the one that you make at the same moment. Whether it then calls or folds may depend on your bets.
- It lays out the cards that it was dealt, going only by them and its random numbers.
- Those numbers are drawn afresh for each move, and apart from the shuffle's. That the browser's random numbers are independent is assumed.
- What prompts its remark and its expression depends on neither side's hidden cards, so it's never a tell.

**Undo** (draft.stet, undo_laws.stet)

These cover Undo's own step. That the page notes each of your moves, forgets them at the right times, and does nothing else when you press Undo, is only tested.

- Until the lock-in, Undo takes back the latest move that was noted, and just that one. There's no limit, and a move that changed nothing isn't noted.
- Taking back a swap, a sort or Suggest gives back the match exactly as it was, with the same chips, the same cards for the rival, and the same record.
- After a wager, one Undo puts your cards as they lay before any slide that you tried. Once you've locked in, it never changes the saved match.
- When it takes a move back, it also puts down a card that you've picked up. With no move to take back, it changes nothing.
- It never changes a bet or an answer.

**A look back** (rules/history.stet, `Game.history`, looking_back/)

- A hand's history records the table just as it stood after the lock-in, each wager and each slide. No move rewrites a history, and none begins after the lock-in.
- Only a hand that has reached its showdown can be looked back at. Its history ends with the outcomes and the chips that the match counts for that hand.
- There's one moment for each entry in the history, in order, and then the result. Each has that entry's cards and stacks, except that a wager has the cards as they lay when it began. The pots are paid only at the result.
- Who is ahead, the bets, calls and folds, both marks, each slide's card and places, and "secret" all follow the rules above.
- Your best slide is legal, no legal choice nets more, equals are preferred in the order above, and the margin is the difference in their nets.
- No layout of your fourteen cards nets more than the best split. One is given only if it beats your final rows, and it has just your cards. That its rows share no card is checked on every call.
- Opening a look back and stepping through it save nothing. The proofs about the rival hold whatever is in the histories, so it doesn't play by them.

**What's saved** (app.stet, career.stet, session.stet)

- A move starts a match when none is unfinished, takes one legal step, deals the next hand after a showdown, or leaves.
- A move that was chosen for a match that has since changed is dropped. That the page checks against the match that you were looking at is only tested.
- Each match is counted once, against its own rival, by the move that ends it. Leaving early is a loss. That your record survives a reload, or a match that can't be read, is only tested.
- The page saves in just two places: `session.save` for a move, and `sound.toggle` for the muting. That those few lines save nothing else is only tested. Claims about a page are experimental in Stet.

### Checked as it runs

- The deal gives each side fourteen cards of its own.
- The page offers only moves that the rules accept. Any other would panic, and save nothing.
- The rows of a best split have five slots each, and share no card.
- A saved match has valid cards, chips and turn, and each finished hand's history ends with what was paid, or it isn't loaded. Nothing checks that it came from fair play, or that one entry in a history follows from the last.

### Only tested

- The page lists the table that the code ranks by. The tie-breaks agree with a slow model for every choice of ranks, suited or not, and the categories of all hands of either size have the known counts.
- Until the showdown, the page's text, the rival's slots and its expression are the same whatever it has face down.
- The rivals play sensibly, and beat a player who bets at random.
- What the page shows and does: its cards and figures, dragging, the keys, small windows, a phone on its side, saving, a damaged save, and a second tab, even one that's behind.
- A second tap within a second locks in no new deal, and discards no match. That's tried on the buttons around a deal and a match's end, on a phone held either way.
- Undo's button and keys, that it lets go of a drag, and that it never erases another tab's move. After generated moves, each Undo brings back just what was saved before.
- At 390 px, with each font size from 16 to 24, no screen scrolls sideways, and no word or button is cut off or lies over a card, apart from the bars that the table scrolls behind. That was measured in one typeface, and a much wider one can overflow by a few pixels.
- What a look back says and draws, its keys, that your choices outlast it, and that it fits a phone. Acting out what it says was done plays the same match.
- A match that was saved before look backs existed plays on.

How the sounds sound isn't tested, and nor are the colors, apart from the warnings' contrast. The best split was timed by hand in Chromium, at under 0.1 s, or under 0.5 s with the processor slowed four times.

## The code

| In site/src | What it has |
|-|-|
| rules/ | The cards, the ranking, a layout, the pots, a hand, its steps, its history, and what each side may see of it |
| rival/ | How a rival splits its cards, reads yours, bets, slides and talks |
| looking_back/ | A history's moments, their marks, the best slide and split, and what's said about them |
| dealing.stet, game.stet, career.stet | The deal, a match, your record of matches, and the moves that change them |
| fair_play.stet, undo_laws.stet | The proofs that the rival doesn't cheat, and that Undo puts everything back |
| draft.stet, orders.stet, wording.stet | Choices that aren't confirmed yet and their Undo, the sorts, and what the table says |
| session.stet, second_taps.stet, sound.stet | The page's state, the buttons that wait a second, and its sounds |
| views/ | The screens and drawings, each with its styles. The table and a look back share site/felt.css |

The scripts in site/test are JavaScript, since a page test can't set the browser's font size, read a color, or take the pointer out of the window.

The page uses Stet's look, icons, dialog, tabs, toasts, shortcuts, extra/data_table and extra/sortable's `dragging`. It leaves out these parts:

- `Sortable` itself inserts a row and shifts the others, whereas cards here swap between fixed slots.
- extra/undo has a Redo and forgets steps past a limit, and Undo here has neither. Its steps are also private, so no claim could say what they hold.
- The ranking is an ordered list and not a data table, since it has no columns and only one order.
- The notice of a rival's slide isn't a toast, since a toast lies over the page.
- A look back's moments aren't tabs, since those wrap around at the ends, and ten don't fit a phone.
- There are no tooltips. The buttons have words on them except on a phone, where nothing can hover.
