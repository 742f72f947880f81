/* The measures of the felt, which the table and a look back both have.
   Everything is measured from the width of a card, which is as large as the window allows. */
.felt {
  /* A row is as wide as this many cards: its five, and four gutters of 0.08. */
  --row-span: 5.32;

  /* Across the window go two rows, rounded up to 10.7 cards, and 310px of pot and margins.
     Down it go three cards, each 1.4 times as tall as it's wide, and 376px of everything else. */
  --card-width: clamp(50px, min((100vw - 310px) / 10.7, (100dvh - 376px) / 4.2), 124px);
  --card-height: calc(var(--card-width) * 1.4);
  --card-radius: calc(var(--card-width) * 0.09);
  --gutter: calc(var(--card-width) * 0.08);
  --column-pitch: calc(var(--card-width) + var(--gutter));
  --row-width: calc(5 * var(--column-pitch) - var(--gutter));
  --middle-width: 244px;
  --inset: 11px;
  --caption: 30px;
  --your-top: var(--inset);
  --lane-height: calc(var(--inset) + var(--card-height) + var(--caption));
  --lane-gap: 8px;
  --row-pitch: calc(var(--lane-height) + var(--lane-gap));

  display: grid;
  gap: 10px;
  width: min-content;
  margin: auto;
}

.lanes { position: relative; display: grid; gap: var(--lane-gap); user-select: none }

/* A row that has lost. This isn't in lane.css, since on the table your cards lie above the lanes. */
.beaten { filter: brightness(0.7) }

/* A warning makes the bar taller, and keeps it over the table at any size. */
.felt:has(.warnings) .lane button { scroll-margin-bottom: 14rem }

@variant compact {
  .felt { --caption: 19px; gap: var(--lane-gap); margin-top: 0 }

  /* The bar can lie over the table, so a control that gets the focus is scrolled clear of it. */
  .lane button { scroll-margin-bottom: 11rem }
}

/* A lane is two rows tall. */
@variant upright {
  .felt {
    --least-middle: max(120px, 5.75rem);

    /* Across the window go one row, the pot, and 22px of insets and margins. */
    --card-width: min((100vw - 22px - var(--least-middle)) / var(--row-span), 68px);
    --inset: 6px;
    --your-top: calc(var(--inset) + var(--card-height) + var(--caption));
    --lane-height: calc(var(--your-top) + var(--card-height) + var(--caption));
    --lane-gap: 6px;
  }
}

/* With large text, a hand's name gets two lines, which also makes room for the pot and the wager. */
@variant large-text {
  .felt { --caption: 1.7rem }
}

/* The three lanes and the bar share the window's height. */
@variant sideways {
  .felt {
    --bar-height: 5rem;
    --middle-width: 13.5rem;

    /* Across the window go two rows, the pot, and 1.75rem of insets and margins. */
    --card-width: min(
      (100vw - var(--middle-width) - 1.75rem) / (2 * var(--row-span)),
      (var(--lane-height) - var(--inset) - var(--caption)) / 1.4
    );
    --inset: 4px;
    --lane-height: max(4.75rem, (100dvh - var(--bar-height) - 4 * var(--lane-gap)) / 3);
    --lane-gap: 4px;
  }

  .felt:has(.warnings) { --bar-height: 7rem }
}
