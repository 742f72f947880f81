.lane {
  display: grid;
  grid-template: "yours middle rivals" 100% / var(--row-width) var(--middle-width) var(--row-width);
  height: var(--lane-height);
  padding: var(--inset) var(--inset) 0;
  border-radius: 14px;
  background: rgb(0 0 0 / 0.2);
  box-shadow: inset 0 0 0 1px rgb(255 255 255 / 0.07);
}

.is-yours { background: rgb(134 232 183 / 0.1); box-shadow: inset 0 0 0 1px rgb(134 232 183 / 0.6) }
.is-rivals { background: rgb(50 8 12 / 0.4); box-shadow: inset 0 0 0 1px rgb(255 148 120 / 0.45) }

.yours { grid-area: yours }
.rivals { grid-area: rivals }
.slots { display: flex; gap: var(--gutter) }

.holding {
  font-family: var(--font-heading);
  font-size: calc(var(--caption) * 0.3 + 8px);
  line-height: var(--caption);
  white-space: nowrap;
}

.middle {
  grid-area: middle;
  display: grid;
  align-content: center;
  gap: clamp(2px, var(--card-width) / 6 - 7px, 10px);
  padding: 0 16px var(--inset);
}

/* A look back has more to say about a row, so its lane grows to fit. */
.past { height: auto; min-height: var(--lane-height) }
.past .middle { gap: 2px; padding-inline: 6px; font-size: 0.85rem; line-height: 1.2; text-align: center }

@variant narrow {
  .past .middle { padding-inline: 6px 0; font-size: 0.8rem }
}

@variant compact {
  .holding { font-size: min(0.82rem, var(--card-width) * 0.28) }
  .middle { gap: 6px }
}

/* The rival's row goes above yours, each with its owner's name, and the pot beside them both. */
@variant upright {
  .lane {
    grid-template: "rivals middle" 50% "yours middle" 50% / var(--row-width) clamp(var(--least-middle), 100vw - 400px, var(--middle-width));
  }

  .holding::before {
    content: attr(data-owner);
    margin-right: 0.5em;
    color: var(--gold);
    font: 700 0.85em var(--font-sans);
  }

  .middle { padding-inline: 8px 0 }

  @variant narrow {
    .past { grid-template-rows: 1fr 1fr }
  }
}

@variant large-text {
  .holding { padding-top: 2px; font-size: 0.66rem; line-height: 1.15; white-space: normal }
}

@variant sideways {
  .middle { padding-inline: 6px }
  .past { grid-template-rows: auto }

  /* On the table, a lane is too low for the wager to go under the pot. */
  .lane:not(.past) .middle {
    grid-template-columns: auto 1fr;
    align-items: center;
    gap: 2px 4px;

    & > :global(:is(.pot, .pot + :last-child)) { grid-row: span 2 }
    & > :global(:only-child) { grid-column: span 2 }
  }
}
