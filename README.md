# One Card Short

One Card Short is a poker game for the browser, for players who enjoy arranging hands. Three poker hands need fifteen cards and you're dealt fourteen, so one of your rows always has a gap. The cards are exposed a column at a time, and between wagers you may slide a hidden card into your gap, which leaves some other place short. You play five hands against one of three computer rivals, and whoever ends with more chips wins.

## Play a first hand

You need Stet, and Node 22.15 or later. Run this in the project's folder, and open http://127.0.0.1:8080.

    stet run --watch

1. Press **Play Dex**.
2. Press **Suggest** to have your cards split among the three rows. To swap two cards, drag one onto the other, or press one and then the other.
3. Press **Lock in**, and the first column turns. That gold button is the main button, which confirms every step.
4. Press **Check all** to bet nothing, or first choose a bet beside any row's pot. Dex bets at the same time.
5. If Dex bet more than you, the main button says **Pay** and an amount. Press it to call, or first press **Fold** on any row that you'd rather give up.
6. Press **Stay and expose column 2**. To slide instead, press one of your cards that isn't blue, and then **Slide and expose column 2**.
7. Repeat steps 4 to 6 for the next columns, until you've pressed **Stay and show down**. The better hand in each row then takes its pot.
8. Press **Look back** to go over the hand with every card face up. Press **Close**, and then **Deal hand 2**.

**Rules**, at the top of the page, has the full rules, the ranking and the keys. Your match and your record are saved in the browser.

## What is proved, and what is only tested

`stet prove` checks the proofs, and `stet test --scripts` runs all the tests, which need Chromium.

The proofs are about the game's rules, and hold for any step that doesn't panic. The page around the rules is only tested: that a press, a key or a drag asks for the move that you chose and no other, and that what's drawn and said is what the rules worked out. Stet's pages are experimental, as are its claims about them, and this one has been tried only in Chromium.

### SPEC.md's rules

**Each player always has fourteen cards and exactly one gap.** The deal checks as it runs that each side has fourteen different cards and that no card is held by both, and that's proved from there on. It's also proved that a hand is one draw of 28 cards from the whole deck, of which you get the first fourteen, and that no step changes which cards a player holds. That the deck has all 52 cards, and that the draw is even, is only tested.

**An exposed card never moves.** It's proved that it never moves or is hidden again, and that other cards move in just two ways. Until the lock-in, your cards go in the order that you ask for. After it, only a slide moves a card: each side moves at most one hidden card into its gap, and yours is the one that you chose.

**Rows use one published ranking, which covers four-card hands too.** It's poker's, with a four-straight and then a four-flush between a pair and two pair, as in Sökö. These are proved for rows of either size:

- A row is put on the best line that its cards make, in whatever order they lie, and a higher line always wins.
- A gap is below any card, so whatever card fills it, the row gets stronger.
- Within a line, the first difference in rank decides. The cards that make the hand come first, a larger set before a smaller, and then the rest. An ace is 1 only at the start of a run, and suits never break a tie.

That the page publishes the same lines and tie-breaks is only tested. Tests also compare the tie-breaks with a slow model, and count the hands on each line.

**The rival bets using only its own cards and those exposed.** It's proved that it bets, calls and slides by those cards and the chips on the table, so with the same random numbers it does the same whatever you have face down. It doesn't play by the histories that are kept for looking back, either. These are proved too:

- Its bet or slide doesn't depend on the one that you make at the same moment, though its call or fold may depend on your bets.
- It lays out the cards that it was dealt, going only by them and its random numbers. Those are drawn afresh for each move and apart from the shuffle's. That the browser's random numbers are independent is assumed.
- What prompts its remark and its expression depends on neither side's hidden cards.

It's only tested that what the page shows before the showdown is the same whatever the rival has face down, and that the rivals play sensibly and beat a player who bets at random.

### The steps, the chips and your record

These are all proved.

- The lock-in and each slide turn one column. A wager and then a slide follow each of the first four, and turning the fifth is the showdown. A wager turns no column, unless it leaves all three rows folded, which ends the hand.
- Every legal step is accepted. Any other is refused, and changes nothing.
- The stacks and any unpaid pots always add up to 200. No stack is ever negative, and each side can afford any call.
- Neither side bets more on a row than 2 for each exposed column, or than the shorter stack could pay on every open row. So no hand costs more than 70.
- A pot takes just what was bet or called on its row, and a bet that isn't called goes back. At the showdown it's paid to the side that didn't fold it, or else to the better row, and a tie halves it.
- A hand starts with the chips that the last one left. A match ends after five hands, or when a side can't ante, and the larger stack wins it.
- A move starts a match when none is unfinished, takes one legal step, deals the next hand after a showdown, or leaves. Each match is counted once, against its own rival, by the move that ends it, and leaving early is a loss.
- A move that was chosen for a match that has since changed is dropped. That the page checks against the match that you were looking at is only tested.
- The page saves in just two places: `saved_match.save_move` for a move, and `sound.toggle` for the muting. That those few lines save nothing else is only tested.

Two things are checked as the page runs. If it ever offered a move that the rules refuse, it would panic and save nothing. And it loads a saved match only if the cards, chips and turn are valid, and each finished hand's history ends with what was paid. Nothing checks that a save came from fair play, or that one entry in a history follows from the last.

Nothing tests how the sounds sound, or any color but the warnings' contrast, the lanes' tints and the greyed rows.

## The other rules

These are only tested, except where they say otherwise.

### At the table

- On each row, a wager offers a check, half the limit or all of it. You both bet at once, and the lower bet must call or fold.
- A fold gives up one row, whose hidden cards can still be borrowed.
- A hidden gap looks like a hidden card. A card that slides into an exposed gap lands face up. When the rival's does, one notice in the bar says so until your next step. It names the row that was filled, and never the one that lent the card.
- Your exposed cards are blue and have an eye. Only a row that lost at the showdown is greyed.
- A dragged card stays under the pointer, even while the page scrolls, and lands on the slot that the pointer is over. Over the bar, or above or below the window, it moves nothing.
- One message at a time says why a card can't move, and a new one replaces the last.

### Second presses

A held key counts once. A press can also put another button under your finger, so some buttons wait, and a second tap within a second locks in no new deal and discards no match. A press that's ignored isn't kept, and doesn't lengthen the wait.

| Button | It ignores | After |
|-|-|-|
| The main button | taps, clicks and keys for half a second | it's pressed |
| Lock in | taps and clicks for a second | a deal, even another tab's |
| Rematch and Choose a rival | taps and clicks for a second | the summary opens, or "no look back" closes over it |
| Leave | taps and clicks for a second | a dialog closes, or a toast is tapped |

### Undo

These are proved of Undo's own step.

- Until the lock-in, it takes back each swap, sort or Suggest, latest first and with no limit, and gives back the match and your record exactly as they were. A move that changed nothing doesn't count.
- After a wager, one press takes back the slide that you're trying, however many you tried first. It never goes back past the lock-in or a confirmed slide, since those turn a column, and so it changes nothing that's saved once you've locked in.
- It never changes a bet or an answer that you've chosen.
- When it takes a move back, it also puts down a card that you've picked up. With no move to take back, it changes nothing.

The rest is only tested, including that the page notes each of your moves, forgets them at the right times, and does nothing else when you press Undo. The button is in the bar from the deal to the showdown, and its keys are U, Ctrl+Z and Cmd+Z. It lets go of a card that you're dragging, and there's no Redo. It's disabled when there's nothing to take back, as when you've only picked a card up, or have put a slide back yourself. A reload or a move in another tab keeps your split, and leaves nothing to undo.

### Looking back

These are proved.

- Only a hand that has reached its showdown can be looked back at. Its history begins at the lock-in or not at all, and has the table just as it stood then and after each wager and slide. It's never rewritten, and it ends with the outcomes and the chips that the match counts. Looking back saves nothing.
- Its moments are the lock-in, each wager, each slide and the result. A wager has the cards as they lay when it began, and the lock-in and a slide have their column turned. The pots are paid only at the result.
- Each moment has the cards and stacks as they stood, and the bets, calls, folds or slides that were made. Who is ahead goes by the cards as they then lay, even on a folded row. A bet above zero on the weaker row is "from behind", and a fold of the stronger "folded the better hand". A call has no mark, and nor has a tied row. A slide is "secret" if its gap was hidden, even if that column turned next.
- Your best slide is the legal choice that nets most on the open rows, just after the rival's slide, for the pots as they stood. Its margin is how much more it nets than yours did. Among equals it's what you did, then staying, then the highest row's card, then the leftmost.
- Your best split is the layout of your fourteen cards that nets most against the rival's final rows, for the antes alone and ignoring folds. It's given only if it beats your own final rows. That its rows have five slots each and share no card is checked on every call.

The rest is only tested. A hand opens from its showdown, its figure in the hand counter, or its line in the summary, until the match is left or replaced. Cards that were hidden are marked, except at the result. The arrow keys step and stop at either end, Escape goes back with your choices intact, and no other shortcut works meanwhile. A move in another tab leaves a look back open, unless that leaves or replaces the match. A match that was saved before look backs existed plays on, and a hand that was locked in by then says that it has none.

The best split was timed by hand in Chromium at under 0.1 s, or under 0.5 s with the processor slowed four times.

### Saving, and other tabs

- A swap, a sort or Suggest replaces your split at once. The match and your record survive a reload, but a bet or slide that you haven't confirmed doesn't.
- Tabs share one match, and a move in one clears what you'd chosen in the others. When a move or a resignation is dropped because the match has moved on, the page says so.
- If the saved match can't be read, the page says so, and keeps your record if that can be read. That match isn't counted.
- If storage is full, the game goes on with a warning. That goes in the bar, above its words, and the bar stays in view until you dismiss it. In the lobby it's at the window's foot.

### Small windows

- In a window that's at most 500 px tall and at least 560 wide, such as a phone on its side, the three rows and the bar fit in view together, once what's above them is scrolled away. That takes a height of 325 px and the usual font size. In any other window under 860 px wide, the rival's rows lie above yours.
- At a width of 390 px, with the browser's font size at 16 to 24 px, no screen scrolls sideways. No word or button is cut off or lies over a card, apart from the bars that the table scrolls behind.

## Limits that the owner has accepted

- The saved match has the rival's cards in it, for anyone who reads or edits the browser's storage.
- A browser that's killed can lose a minute of moves, and one whose storage is full keeps none. The match then goes back to its last save.
- A save that's cut short, or whose record is damaged, may lose the record as well as the match.
- If two tabs move within a few milliseconds, one move may replace the other.
- A second tap that comes after the wait counts as meant, so it can lock in a hand or discard a finished match.
- Text that's larger than 24 px, or that size on a screen narrower than 390 px, may be cut off or scroll sideways. The fit was measured in one typeface, and a much wider one can overflow by a few pixels.

## The code

| In site/src | What it has |
|-|-|
| rules/ | The cards, the ranking, a layout, the pots, a hand, its steps, its history, and what each side may see of it |
| rival/ | How a rival splits its cards, reads yours, bets, slides and talks |
| looking_back/ | A history's moments, their marks, the best slide and split, and what's said about them |
| dealing, game, career | The deal, a match, your record of matches, and the moves that change them |
| fair_play, undo_laws | The proofs that the rival doesn't cheat, and that Undo puts everything back |
| draft, orders, wording | Choices that aren't confirmed yet and their Undo, the sorts, and what the table says |
| saved_match | The saved match, and its one route to storage |
| drafting, session, leaving | What your presses choose, the moves that they make, and the question before you resign |
| second_taps, rival_notice, sound | Which button waits after what, the notice of a rival's slide, and the sounds |
| views/ | The screens and drawings, each with its styles. The table and a look back share lane.stet |

Each claim is beside the code that it's about, and the ranking's are in rules/ranking_laws.stet. The page's tests are in site/src, in a file for each subject, and share table_helpers.tests. The scripts in site/test are JavaScript, since a page test can't set the browser's font size, read a color, or take the pointer out of the window.

site/shapes.css names each shape of window, and site/felt.css sizes the cards for it. The names are Tailwind's variants, which come with Stet and build to plain media queries.

The page uses Stet's look, icons, dialog, tabs, toasts, shortcuts, extra/data_table and extra/sortable's `dragging`. It leaves out these parts:

- `Sortable` itself inserts a row and shifts the others, whereas cards here swap between fixed slots.
- extra/undo has a Redo and forgets steps past a limit. Its steps are also private, so no claim could say what they hold.
- The ranking is an ordered list and not a data table, since it has no columns and only one order.
- The notice of a rival's slide isn't a toast, since a toast lies over the page.
- A look back's moments aren't tabs, since those wrap around at the ends, and ten don't fit a phone.
- There are no tooltips. The buttons have words on them except on a phone, where nothing can hover.
