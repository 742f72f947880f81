# One Card Short

A poker game for the browser, in which fourteen cards must cover three five-card showdowns. You play five hands against one of three rivals, and whoever ends with more chips wins.

1. **Split** your cards among three rows, by dragging or by choosing two to swap. One row has a gap. Suggest makes a split for you.
2. **Wager** on each row as the columns are exposed. You both bet at once, and the lower bet must call or fold that row.
3. **Slide** one hidden card into your gap after each wager, if you like. That leaves the gap where the card was.
4. **Show down.** When the fifth column turns, the better hand in each row takes its pot.

The page has the full rules, the ranking and the keys. Your match and your record are saved in the browser.

It's written in Stet, whose pages are experimental, and has been tried only in Chromium.

    stet run --watch    # serves the page, and needs Node 22.15 or later
    stet test           # some of the tests need Chromium
    stet prove

## What was decided

SPEC.md leaves these open, or can be read another way.

- There are four wagers. The fifth column leaves nothing hidden to wager on, so turning it is the showdown. The last slide comes just before it.
- The ranking is poker's, with a four-straight and then a four-flush between a pair and two pair, as in Sökö. A gap is lower than any card.
- A hidden gap looks like a hidden card. A card that slides into an exposed gap lands face up, and stays there.
- A fold gives up one row, whose hidden cards can still be borrowed. If all three are folded, the hand ends.

## The rules that it keeps

These are proved.

- **Each player always has fourteen different cards and exactly one gap,** and no card is held by both (`Layout`, `Hand`). The deal checks that as it runs, and it's proved from there on.
- **An exposed card never moves,** and is never hidden again. No step of a hand changes which cards a player holds (`Game.play`).
- **The rival bets using only its own cards and those exposed,** besides the chips on the table. Whatever you have face down, it chooses the same bets, calls and slide (`rival_never_peeks`). That a step plays those very choices is only tested. That its bluffs are seeded apart from the shuffle isn't proved, and can be seen in session.stet.
- **No chip is made or lost.** The stacks and any unpaid pots always add up to 200. No stack is ever negative, and each side can afford any call (`Pots`, `Game.stack`).
- **A row is won by the higher score,** unless that side folded, and equal scores tie (`settle`). Working out the scores, and paying the winner, are only tested.

These are only tested.

- **One published ranking covers rows of five cards and of four.** The page lists the table that the code ranks by. The tests count the categories of every hand of either size, and compare generated hands with a slow model.
- Legal steps are accepted, the steps come in order, the betting limits hold, and a match ends when it should.
- The rivals play sensibly, and beat a player who bets at random.
- What the page shows and does: its cards and figures, the rival's hidden cards staying out of the document, dragging, the keys, saving and a second tab.

How the sounds sound isn't tested. The saved match has the rival's cards in it, so someone who reads the browser's storage can cheat.

## The code

| In site/src | What it has |
|-|-|
| rules/ | The cards, the ranking, a layout, the pots, a hand, and what each side may see of it |
| rival/ | How a rival splits its cards, reads yours, bets, slides and talks |
| game.stet, career.stet | A match, and your record of them |
| draft.stet, orders.stet, wording.stet | Choices that aren't confirmed yet, the sorts, and what the table says |
| session.stet, sound.stet | The page's state, and its sounds |
| views/ | The screens and drawings, each with its styles |

The page uses Stet's look, icons, dialog, tabs, toasts, shortcuts, extra/data_table and extra/sortable's `dragging`. It leaves out these parts:

- `Sortable` itself inserts a row and shifts the others, whereas cards here swap between fixed slots.
- The ranking is an ordered list and not a data table, since it has no columns and only one order.
- There are no tooltips. The buttons have words on them except on a phone, where nothing can hover.
