/* The lanes, which the table and a look back both have.
   Everything is measured from the width of a card, which is as large as the window allows. */
.felt {
  /* A row is as wide as this many cards: its five, and four gutters of 0.08. */
  --row-span: 5.32;

  /* Across the window go two rows, rounded up to 10.7 cards, and 310px of pot and margins.
     Down it go three cards, each 1.4 times as tall as it's wide, and 376px of everything else. */
  --card-width: clamp(50px, min((100vw - 310px) / 10.7, (100dvh - 376px) / 4.2), 124px);
  --card-height: calc(var(--card-width) * 1.4);
  --card-radius: calc(var(--card-width) * 0.09);
  --gutter: calc(var(--card-width) * 0.08);
  --column-pitch: calc(var(--card-width) + var(--gutter));
  --row-width: calc(5 * var(--column-pitch) - var(--gutter));
  --middle-width: 244px;
  --inset: 11px;
  --caption: 30px;
  --your-top: var(--inset);
  --lane-height: calc(var(--inset) + var(--card-height) + var(--caption));
  --lane-gap: 8px;
  --row-pitch: calc(var(--lane-height) + var(--lane-gap));

  display: grid;
  gap: 10px;
  width: min-content;
  margin: auto;
}

.lanes { position: relative; display: grid; gap: var(--lane-gap); user-select: none }

.lane {
  display: grid;
  grid-template: "yours middle rivals" 100% / var(--row-width) var(--middle-width) var(--row-width);
  height: var(--lane-height);
  padding: var(--inset) var(--inset) 0;
  border-radius: 14px;
  background: rgb(0 0 0 / 0.2);
  box-shadow: inset 0 0 0 1px rgb(255 255 255 / 0.07);
}

.is-yours { background: rgb(134 232 183 / 0.1); box-shadow: inset 0 0 0 1px rgb(134 232 183 / 0.6) }
.is-rivals { background: rgb(50 8 12 / 0.4); box-shadow: inset 0 0 0 1px rgb(255 148 120 / 0.45) }
.showdown .is-yours .rivals .slots { filter: var(--beaten) }

.lane .slots { display: flex; gap: var(--gutter) }

.lane .holding {
  font-family: var(--font-heading);
  font-size: calc(var(--caption) * 0.3 + 8px);
  line-height: var(--caption);
  white-space: nowrap;
}

.middle {
  grid-area: middle;
  display: grid;
  align-content: center;
  gap: clamp(2px, var(--card-width) / 6 - 7px, 10px);
  padding: 0 16px var(--inset);
}

/* A warning makes the bar taller, and keeps it over the table at any size. */
.felt:has(.warnings) .lane button { scroll-margin-bottom: 14rem }

@variant compact {
  .felt { --caption: 19px; gap: var(--lane-gap); margin-top: 0 }
  .lane .holding { font-size: min(0.82rem, var(--card-width) * 0.28) }
  .middle { gap: 6px }

  /* The bar can lie over the table, so a control that gets the focus is scrolled clear of it. */
  .lane button { scroll-margin-bottom: 11rem }
}

/* The rival's row goes above yours, each with its owner's name, and the pot beside them both. */
@variant upright {
  .felt {
    --least-middle: max(120px, 5.75rem);

    /* Across the window go one row, the pot, and 22px of insets and margins. */
    --card-width: min((100vw - 22px - var(--least-middle)) / var(--row-span), 68px);
    --inset: 6px;
    --your-top: calc(var(--inset) + var(--card-height) + var(--caption));
    --lane-height: calc(var(--your-top) + var(--card-height) + var(--caption));
    --lane-gap: 6px;
  }

  .lane {
    grid-template: "rivals middle" 50% "yours middle" 50% / var(--row-width) clamp(var(--least-middle), 100vw - 400px, var(--middle-width));
  }

  .lane .holding::before {
    content: attr(data-owner);
    margin-right: 0.5em;
    color: var(--gold);
    font: 700 0.85em var(--font-sans);
  }

  .middle { padding-inline: 8px 0 }
}

/* With large text, a hand's name gets two lines, which also makes room for the pot and the wager. */
@variant large-text {
  .felt { --caption: 1.7rem }
  .lane .holding { padding-top: 2px; font-size: 0.66rem; line-height: 1.15; white-space: normal }
}

/* The three lanes and the bar share the window's height. */
@variant sideways {
  .felt {
    --bar-height: 5rem;
    --middle-width: 13.5rem;

    /* Across the window go two rows, the pot, and 1.75rem of insets and margins. */
    --card-width: min(
      (100vw - var(--middle-width) - 1.75rem) / (2 * var(--row-span)),
      (var(--lane-height) - var(--inset) - var(--caption)) / 1.4
    );
    --inset: 4px;
    --lane-height: max(4.75rem, (100dvh - var(--bar-height) - 4 * var(--lane-gap)) / 3);
    --lane-gap: 4px;
  }

  .felt:has(.warnings) { --bar-height: 7rem }
  .middle { padding-inline: 6px }
}
